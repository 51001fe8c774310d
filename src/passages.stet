// The routes for passages.
import error
import json { Json }
import time { Date }
import server/http { Created, Reply, Request, Response }
import server/verbs { Verbs }
import ./access { Collector, Researcher }
import ./corpus { Counted, Passage, PassageId }
import ./questions { bad_field }
import ./state { database }
import ./tags { Tag }

pub fn add_routes(edit router: http.Router<Text>) {
  router.write("POST /passages", append)
  router.read("GET /passages/:id", show)
}

type PassageText = Text where 1 <= it.size <= 20_000, "must have 1 to 20,000 bytes"

data NewPassage is Json { date: Date, source: Tag, region: Tag, genre: Tag, text: PassageText }
data Receipt is Json { id: PassageId, words: Int, is_copy: Bool }

fn append(collector: Collector, request: Request, new: NewPassage) -> Response {
  passage = Passage {
    date: new.date,
    source: tags.key(new.source),
    region: tags.key(new.region),
    genre: tags.key(new.genre),
    text: new.text,
  }

  counted = request.compute(() => Counted(passage))
  if counted.words == 0 { fail bad_field("text", "must have a word") }
  database.write(request, collector.caller, (state, tx) => {
    if not has_begun_somewhere(passage.date, tx.now) {
      fail bad_field("date", "can't be in the future")
    }

    id = state.corpus.append(tx.user_id, counted)
    is_copy = state.corpus.is_copy((passage.date, id))
    Created(Receipt { id, words: counted.words, is_copy }).respond()
  })
}

// No time zone is more than 14 hours ahead of UTC.
fn has_begun_somewhere(date: Date, now: Moment) -> Bool { date.start_of_day() <= now + 14h }

data PassageReply is Json {
  id: PassageId,
  date: Date,
  source: Text,
  region: Text,
  genre: Text,
  is_copy: Bool,
  text: Text,
}

fn show(researcher: Researcher, request: Request, id: PassageId) -> PassageReply {
  database.read(request, state => {
    Passage { date, source, region, genre, text } = error.found(researcher.read(state.corpus, id))
    PassageReply {
      id,
      date,
      source,
      region,
      genre,
      is_copy: state.corpus.is_copy((date, id)),
      text,
    }
  })
}
