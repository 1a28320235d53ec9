// Hands out the gifts that no kept technique needs. That's done once the plan is settled, so they
// never cost the player a technique.
import ./build { Build }
import ./holdings { Holdings }
import ./tree { TechniqueId, Tree }

// Adds each gift, in the order that they're listed, if it brings no clash and all that the build
// lacks for it comes free.
pub fn with_gifts(take planned: Build, holdings: Holdings) -> Build {
  claim never panics

  var build = planned
  tree = build.tree
  for gift in tree.gifts {
    if build.techniques.has(gift) or build.rules_out(gift) { continue }
    route = build.route_to(gift)
    if route.all(id => comes_free(tree, holdings, id)) and build.find_clash(route) is none {
      build.add(route)
    }
  }

  build
}

// A learned technique doesn't, since what was lost or sold isn't given back.
fn comes_free(tree: Tree, holdings: Holdings, id: TechniqueId) -> Bool {
  not holdings.learned.has(id) and not holdings.must_buy(tree, id)
}
