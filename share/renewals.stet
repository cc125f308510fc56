// Why a loan can't be renewed, and the words in which its borrower is told.

// A refused renewal always gives the sentence. A loan's card only gives some of them.
pub table RenewalRefusal | is_on_card: Bool | sentence: Str {
  returned               | false            | "That item has been returned."
  retired                | true             | "The desk no longer lends this item, so it can't be renewed."
  recalled               | false            | "It has been recalled, so it can't be renewed."
  overdue                | false            | "It's overdue, so it can't be renewed."
  at_last_day            | true             | "A later due date would be past the semester's last day, so it can't be renewed."
  none_left              | false            | "It has no renewals left."
  uncovered              | true             | "Others are waiting for a copy of this, so it can't be renewed for now."
}
