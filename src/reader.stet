// What the service knows about one reader.
import json { Json }
import server/store
import ./names { Names }
import ./usage { Usage }

// The offers that a reader has declined. No field has a default, so a request that leaves one out
// is refused, and doesn't clear it.
pub data OptOuts is Json { everything: Bool, partners: Names, categories: Names }

// A page that has been loaded. The next one goes on from its last post.
pub data Page { last_post: Text }

// Coming back within this time continues a visit.
const visit_gap = 30m

pub type Reader {
  pub segments: Names = [],
  pub opt_outs: OptOuts = OptOuts { everything: false, partners: [], categories: [] },
  pub usage: Usage = Usage.new(),

  // Only the latest visit is kept, so the pages of an earlier one can't be loaded again.
  pub readonly visit_id: Text? = none,
  pub readonly pages: List<Page> = [],
  last_seen: Moment = Moment.epoch(),
}

pub Reader is store.Row, Equal

pub fn Reader.new() -> Reader { Reader {} }

// Returns the id of the visit that's under way, or else begins one with `new_id`.
pub fn Reader.start_visit(edit self, new_id: Str, now: Moment) -> Text {
  is_recent = now - @last_seen < visit_gap
  @last_seen = now
  if @visit_id is some(id) and is_recent { return id }

  @visit_id = new_id
  @pages.clear()
  new_id
}

// Records that the visit's next page has been loaded, or an earlier one reloaded.
pub fn Reader.load_page(edit self, index: Size, last_post: Str, now: Moment) {
  require index <= @pages.size

  @last_seen = now
  if index < @pages.size {
    @pages[index].last_post = last_post
  } else {
    @pages.push(Page { last_post })
    @usage.record(now, 1)
    @usage.forget_old(now)
  }
}
