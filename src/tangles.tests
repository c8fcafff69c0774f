import ./diagram { Diagram }
import ./samples { formula, sketch }

const two_chains = "a.x a.y b.x<a.x b.y<a.y"

// Returns the blocks, and how many arrows they need.
fn untangled(text: Str) -> (Text, Int) {
  release = sketch(text)
  drawn = Diagram(release)
  (formula(release, drawn.root), drawn.arrows.size)
}

test "a wait across platforms doesn't stop chains from folding" {
  expect untangled("{two_chains},a.x") == ("[a.x+a.y b.x+b.y]", 1)
}

test "a job that feeds every platform stays out of their chains" {
  expect untangled("{two_chains} key c.x<b.x,key c.y<b.y,key")
    == ("([a.x+a.y b.x+b.y c.x+c.y] | key)", 1)
}

test "a side branch of every chain leaves the main line whole" {
  expect untangled("{two_chains} s.x<a.x s.y<a.y gate<b.x,b.y ship<gate")
    == ("([a.x+a.y b.x+b.y] gate ship | [s.x+s.y])", 1)
}

test "chains with the same tangle inside them fold" {
  chain = "a.x b.x c.x<a.x d.x<a.x,b.x e.x<c.x,d.x"
  expect untangled("{chain} {chain.replace("x", "y")}")
    == ("[(a.x+a.y (c.x+c.y | d.x+d.y) | b.x+b.y) e.x+e.y]", 1)
}

test "tangled chains fold even if one could nest inside another" {
  expect untangled("a.x b.x<a.x c.x<b.x a.y<b.x b.y<a.y c.y<b.y a.z b.z<a.z c.z<b.z,b.y")
    == ("[a.x+a.y+a.z b.x+b.y+b.z c.x+c.y+c.z]", 2)
}

test "a step that waits for every platform's build and for its own test folds on all of them" {
  chains = ["w", "x", "y", "z"].map(on => "a.{on} b.{on}<a.{on} c.{on}<b.{on},a.w,a.x,a.y,a.z,key")
  expect untangled("key {chains.join(" ")}").0
    == "([a.w+a.x+a.y+a.z b.w+b.x+b.y+b.z c.w+c.x+c.y+c.z] | key)"
}

test "a shard fold stays whole, though other jobs are tied to just one of its steps" {
  expect untangled("key a:1 a:2 b:1<a:1,key b:2<a:2,key stats<a:1,a:2")
    == ("(<a:1+a:2 b:1+b:2> | key | stats)", 2)
}
