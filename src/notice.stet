// Tells the player what was lost, by the titles that the studio's rules give.
import zone
import ./losses { Fallback, Loss, Progress, Section }
import ./rules { Rules }

// Returns no lines if nothing was lost.
pub fn lines(rules: Rules, lost: [Loss]) -> List<Text> {
  if lost.is_empty() { return [] }

  heading: List<Text> = ["Your save was damaged, so we rebuilt it from what we could recover."]
  heading + lost.map(loss => line(rules, loss))
}

fn line(rules: Rules, loss: Loss) -> Text {
  match loss {
    :damaged(fallback) => {
      "We couldn't read your latest {noun(fallback.section)}, so we {remedy(fallback)}."
    }
    :rolled_back(fallback) => {
      "To keep your {noun(fallback.section)} in step with the rest, we {remedy(fallback)}."
    }
    :quest(quest) => "Quest to finish again: {rules.quests.get(quest.id)?.title else quest.id}"
    :flag(flag) => "Reset in the world: {rules.flags.get(flag.id)?.title else flag.id}"
    :item(item) =>
      "{rules.item_titles.get(item.id) else item.id}: you had {item.had}, and now have {item.has}"
    :restored(repair) => good_news(repair.section)
  }
}

table noun(section: Section) -> Str {
  :quests      => "quest log"
  :inventory   => "inventory"
  :world       => "world"
  :preferences => "preferences"
}

table good_news(section: Progress) -> Str {
  :quests    => "We restored your finished quests."
  :inventory => "We brought your inventory up to date with your progress."
  :world     => "We restored what you had opened and unlocked."
}

fn remedy(fallback: Fallback) -> Text {
  saved_at = fallback.back_to else return "had to start afresh"
  "went back to {zone.format("%-d %b %Y, %H:%M", saved_at)} UTC"
}
