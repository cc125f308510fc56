// How an item is shown wherever it's listed.
import icons { Icon }
import ../../share/equipment { Category, ItemDetails }

table icon_of(category: Category) -> icons.Drawing {
  :camera   => icons.camera
  :lens     => icons.aperture
  :audio    => icons.mic
  :lighting => icons.lightbulb
  :tools    => icons.wrench
  :other    => icons.package
}

pub view CategoryTile(category: Category) {
  <span class="tile tile-{category.name}"><Icon name={icon_of(category)}/></span>
}

pub view ItemLabel(item: ItemDetails) {
  <span class="item-label">
    <CategoryTile category={item.category}/>
    <span>
      <span class="item-name">{item.name}</span>
      <small class="tag">{item.tag}</small>
    </span>
  </span>
}
