// What a visitor sees.
import icons
import ./layout { Clause }
import ./sign_in { SignInForm }

pub view Welcome() {
  <main class="welcome">
    <div class="pitch dark">
      <h1>"Equipment Desk"</h1>
      <p class="lead">"Cameras and tool kits, for weeks at a time."</p>
      <div class="stack wide-only">
        <Clause icon={icons.undo_2} title="Need something that's out?">
          "Recall it. Neither you nor its borrower learns who the other is."
        </Clause>
        <Clause icon={icons.shield_check} title="No nasty surprises">
          "A recall always leaves you a guaranteed period, and full notice."
        </Clause>
        <Clause icon={icons.calendar_days} title="Never due on a closed day">
          "If a date moves, you see when and why."
        </Clause>
      </div>
    </div>
    <div class="entrance"><SignInForm/></div>
  </main>
}
