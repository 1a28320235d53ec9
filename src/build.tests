import ./samples { design, ids, technique }

fn sample_tree() -> Tree {
  Tree(
    design(
      [
        technique("stance", 1),
        technique("claw", 1, "stance"),
        technique("wing", 1, "stance", school: "crane"),
        technique("pounce", 1, "claw wing"),
        technique("coil", 1, school: "snake"),
        technique("fang", 1, "coil wing", school: "snake"),
      ],
      ["snake crane"],
    )
  )
}

fn Build.learn(edit self, goal: TechniqueId) {
  route = @route_to(goal)
  expect @find_clash(route) is none
  @add(route)
}

test "a route has each missing prerequisite once, and none that the build has" {
  tree = sample_tree()
  var build = Build.empty(tree)
  expect build.route_to("pounce").keys() == ids("pounce claw wing stance")
  build.learn("claw")
  expect build.route_to("pounce").keys() == ids("pounce wing")
  expect build.route_to("stance").is_empty()
}

test "a prerequisite in an excluded school rules out what depends on it" {
  tree = sample_tree()
  var build = Build.empty(tree)
  build.learn("coil")
  expect build.find_clash(build.route_to("claw")) is none
  expect build.find_clash(build.route_to("pounce")) == Clash { needed: "wing", rival: "coil" }
  expect build.rules_out("pounce") and not build.rules_out("claw")
}

test "a route may rule itself out" {
  tree = sample_tree()
  build = Build.empty(tree)
  expect build.find_clash(build.route_to("fang")) == Clash { needed: "wing", rival: "fang" }
}
