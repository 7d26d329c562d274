// Tells the builder why no sketch was found, as far as the flaws of one layout can show that.
import ./brief { Brief, Wish }
import ./search { Runs, max_runs }
import ./sketch { Flaw }

pub fn message(brief: Brief, flaws: [Flaw], runs: Runs) -> Text {
  reasons = flaws.map(flaw => describe_flaw(brief, flaw)).join("; ")
  finding = "found no sketch, so saved nothing. A near miss failed because {reasons}"
  var advice = List<Text>()
  suspects = brief.wishes.filter(wish => limits_doors_by_stairs(brief, wish))
  if flaws.has(:no_place_for_stairs) and not suspects.is_empty() {
    list = suspects.map(wish => "\"{brief.describe(wish)}\"").join(", ")
    advice.push("These essential wishes limit the doors by the stairs: {list}.")
  }

  if runs < max_runs {
    advice.push("The search can miss a layout, so try more --runs.")
  }

  if advice.is_empty() { finding } else { "{finding}. {advice.join(" ")}" }
}

// These wishes are the suspects when the stairs didn't fit.
fn limits_doors_by_stairs(brief: Brief, wish: Wish) -> Bool {
  :adjoins(other) | :backs_onto(other) = wish.want else return false
  wish.is_essential and (brief.has_stairs_in(wish.room) or brief.has_stairs_in(other))
}

fn describe_flaw(brief: Brief, flaw: Flaw) -> Text {
  match flaw {
    :missed(wish) => "it missed \"{brief.describe(brief.wishes[wish])}\""
    :walled_off(wish) => "\"{brief.describe(brief.wishes[wish])}\" ruled out a way in"
    :entrance_off_dock => "{brief.rooms[brief.entrance].name} wasn't on the dock"
    :no_place_for_stairs => "the stairs didn't fit"
    :too_narrow(room) => "{brief.rooms[room].name} was narrower than a door"
    :unreachable(room) => "{brief.rooms[room].name} couldn't be reached through shared rooms"
  }
}
