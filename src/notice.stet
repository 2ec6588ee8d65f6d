// Tells the player what was lost, by the titles that the studio's rules give.
import zone
import ./losses { Fallback, Loss, Progress, Section }
import ./rules { Rules }

// Returns no lines if nothing was lost.
pub fn lines(rules: Rules, lost: [Loss]) -> List<Text> {
  if lost.is_empty() { return [] }

  var notice: List<Text> = ["Your save was damaged, so we rebuilt it from what we could recover."]
  for at, loss in lost { notice.push(line(rules, loss, lost.get(at + 1))) }
  notice
}

fn line(rules: Rules, loss: Loss, next: Loss?) -> Text {
  match loss {
    :damaged(fallback) => {
      "We couldn't read your latest {noun(fallback.section)}, so we {remedy(fallback, next)}."
    }
    :rolled_back(fallback) => {
      "To keep your {noun(fallback.section)} in step with the rest, we {remedy(fallback, next)}."
    }
    :quest(quest) => "Quest to finish again: {rules.quests.get(quest.id)?.title else quest.id}"
    :flag(flag) => "Reset in the world: {rules.flags.get(flag.id)?.title else flag.id}"
    :item(item) =>
      "{rules.item_titles.get(item.id) else item.id}: you had {item.had}, and now have {item.has}"
    :restored(repair) => good_news(repair.section)
  }
}

table noun(section: Section) -> Str {
  :quests      => "quest log"
  :inventory   => "inventory"
  :world       => "world"
  :preferences => "preferences"
}

table good_news(section: Progress) -> Str {
  :quests    => "We restored your finished quests."
  :inventory => "We brought your inventory up to date with your progress."
  :world     => "We restored what you had opened and unlocked."
}

// `next` is the entry that follows the section's own.
fn remedy(fallback: Fallback, next: Loss?) -> Text {
  if fallback.back_to is some(saved_at) {
    return "went back to {zone.format("%-d %b %Y, %H:%M", saved_at)} UTC"
  }

  restored = if next is some(:restored(repair)) { repair.section } else { none }
  match (fallback.section, restored) {
    (:quests, some(:quests)) | (:world, some(:world)) => "had to rebuild it without its details"
    else => "had to start afresh"
  }
}
