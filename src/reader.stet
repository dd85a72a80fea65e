// What the service knows about one reader.
import json { Json }
import server/store
import ./names { Names }

// The offers that a reader has declined. No field has a default, so a request that leaves one out
// is refused, and doesn't clear it.
pub data OptOuts is Json { everything: Bool, partners: Names, categories: Names }

pub type Reader {
  pub segments: Names = [],
  pub opt_outs: OptOuts = OptOuts { everything: false, partners: [], categories: [] },
}

pub Reader is store.Row, Equal

pub fn Reader.new() -> Reader { Reader {} }
