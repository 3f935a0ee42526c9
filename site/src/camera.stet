// Watches every face in every frame, and keeps the album.
import storage
import widgets/dialog
import ./rules/album { Album, Catch, read_snapshots, with_offer }
import ./rules/design { Design }
import ./rules/expression { read_eyes }
import ./rules/snapshot { Snapshot, snapshots_of }

live saved = storage.slot("album", List<Snapshot>(), from_text: read_snapshots)
pub live album = Album.of(@saved.value)
pub var latest: Catch? = none

pub fn look_at(design: Design) {
  claim every face in design.crowd.faces() {
    if read_eyes(face.eyes) is some(reading) and (old @album).wants(reading) { keep(design) called }
  }

  caught = @album.news_in(design.crowd.faces()) else return
  keep(design)

  // A first catch is bigger news than a better one, so it isn't pushed aside.
  if caught.is_first or @latest?.is_first != true { show_off(caught) }
}

// This starts from what's saved now, since another tab may have caught something better.
fn keep(design: Design) {
  claim any with_offer(_, offered) returned _ { identical(offered, snapshots_of(design)) }

  taken = snapshots_of(design)
  @saved.change(snapshots => snapshots = with_offer(snapshots, taken))
}

action show_off(caught: Catch) {
  restart if running

  @latest = caught
  await sleep(2500ms)
  @latest = none
}

pub action ask_to_empty() {
  skip if running

  is_sure = await dialog.confirm(
    "Empty the album?",
    detail: "All of its snapshots will be gone for good.",
    accept: "Empty it",
    is_destructive: true,
  )

  if is_sure { empty_album() }
}

pub fn empty_album() {
  @saved.set([])
  @latest = none
}
