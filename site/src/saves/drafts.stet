// The drafts that this browser remembers, one for each handful. They're saved apart from the shelf,
// since a tab that's running a version without drafts would erase them there.
import json { Json }
import storage
import ../rules/light { Pose }
import ../studio/sketchbook { PageNumber }
import ./news
import ./saved_list { items_in, write_list }

pub data Draft { handful: PageNumber, title: Text = "", poses: List<Pose> = [] }
Draft is Json { is_saved = true }

fn read_drafts(text: Str) -> List<Draft>? {
  items_in(text).filter_map(item => json.try_decode<Draft>(item))
}

live saved = storage.slot(
  "suncatcher-drafts",
  List<Draft>(),
  from_text: read_drafts,
  to_text: write_list<Draft>,
  area: :unsent,
  on.outside_change: news.note(),
)

pub fn reread_drafts() { @saved.read_again() }
pub fn with_handful(handful: PageNumber) -> Draft { found_in(@saved.value, handful) }

pub fn keep(handful: PageNumber, poses: [Pose]) {
  @saved.change(all => put(edit all, Draft { ..found_in(all, handful), poses }))
}

pub fn retitle(handful: PageNumber, title: Str) {
  @saved.change(all => put(edit all, Draft { ..found_in(all, handful), title }))
}

fn found_in(all: [Draft], handful: PageNumber) -> Draft {
  all.first_where(draft => draft.handful == handful) else Draft { handful }
}

fn put(edit all: List<Draft>, take draft: Draft) {
  all.retain(other => other.handful != draft.handful)
  all.push(draft)
}
