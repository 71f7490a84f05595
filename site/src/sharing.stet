// The vase in the page's address, if someone has followed a link.
import router
import ./links

// This doesn't go on the shelf until it's changed.
pub live linked = links.design_in(router.fragment())

pub live is_shared = @linked is not none

pub fn leave() { router.replace("#") }
