// The collected passages. The tables are private, so `append` is the only way to change them.
import time { Date }
import server/private_rows { Private }
import server/store

// Passages are numbered from 1, in the order that they arrive.
pub type PassageId = Int

pub data Passage { date: Date, source: Text, region: Text, genre: Text, text: Text }

pub type Corpus {
  // A row's owner is its collector.
  pub readonly passages: store.Table<PassageId, Private<Passage>, store.OnDisk> = store.Table(),
}

pub Corpus is store.Tables { may edit }

pub fn Corpus.new() -> Corpus { Corpus {} }

pub fn Corpus.append(edit self, collector_id: Str, take passage: Passage) -> PassageId {
  id = @passages.size() + 1
  @passages.insert(id, Private(collector_id, passage))
  id
}
