// What each kept vase is called in the menu.
import ./design { Design }

pub fn labels_of(designs: [Design]) -> List<Text> { designs.map(design => design.title()) }
