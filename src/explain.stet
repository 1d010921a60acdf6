// Sentences that say what a relation stands in the way of. They decide nothing.
import graph
import ../share/fit { Needs }
import ../share/relations { Conflict, Flaw, Relations }
import ./planning { Reason }

// Says why each of these permanent modifications is in a build's way.
pub fn stuck(permanent: Set<Int>, reasons: Map<Int, Reason>) -> Text {
  sentences = permanent.keys().sorted().map(number => {
    cause: Text = match reasons.get(number) {
      some(:built_on(base)) => "it's built on M{base}, which would have to come off"
      some(:clashes_with(rival)) => "it clashes with M{rival}, which the build needs"
      else => "the build forbids it"
    }

    "M{number} is permanent, and {cause}."
  })

  sentences.join(" ")
}

pub fn unmet(relations: Relations, needs: Needs, found: Conflict) -> Text {
  "No sound board could run this build. {conflict(relations, needs, found)}"
}

// Traces each modification that it names back to one that's required.
fn conflict(relations: Relations, needs: Needs, found: Conflict) -> Text {
  (summary, needed) = match found {
    :forbidden(mod) => (Text("It needs M{mod}, and also forbids it."), Set.of([mod]))
    :clash(one, other) => (Text("It needs M{one} and M{other}, which clash."), Set.of([one, other]))
  }

  causes = needed.difference(needs.required).filter_map(base => {
    top = try relations.with_tops(Set.of([base])).intersection(needs.required).keys().min()
    some(Text("M{top} can't go on without M{base}."))
  })

  ([summary] + causes).join(" ")
}

// `edited` is the modification whose relations brought the flaw.
pub fn flaw(relations: Relations, edited: Int, found: Flaw) -> Text {
  match found {
    :circle => "That would make a circle: {circle(relations, edited)}."
    :impossible(mod, why) => "No sound board could have M{mod}. {conflict(relations, Needs { required: Set.of([mod]) }, why)}"
  }
}

fn circle(relations: Relations, edited: Int) -> Text {
  :cycle(mods) = graph.dependency_order(relations.mods().keys().sorted(), relations.built_on.keys())
    else panic("`flaw` has found a circle")
  at = mods.find(edited) else panic("there was no circle before the edit")
  bases = (mods[at + 1..] + mods[..at + 1]).map(base => "M{base}")
  "M{edited} would be built on {bases.join(", which is built on ")}"
}
