// The routes for passages.
import error
import json { Json }
import time { Date }
import server/http { Created, Reply, Request, Response }
import server/verbs { Verbs }
import ./access { Collector, Researcher }
import ./corpus { Corpus, Counted, Passage, PassageId }
import ./questions { ListSize, Only, Question, bad_field }
import ./state { database }
import ./tags { Tag }

pub fn add_routes(edit router: http.Router<Text>) {
  // The densest passage writes some 40,000 rows in its one change.
  router.with(http.Options { cpu: 3s }, group => group.write("POST /passages", append))
  router.read("GET /passages/:id", show)
  router.with(questions.limits, group => group.read("GET /passages", search))
}

type PassageText = Text where 1 <= it.size <= 20_000, "must have 1 to 20,000 bytes"

data NewPassage is Json { date: Date, source: Tag, region: Tag, genre: Tag, text: PassageText }
data Receipt is Json { id: PassageId, words: Int, is_copy: Bool }

fn append(collector: Collector, request: Request, new: NewPassage) -> Response {
  passage = Passage {
    date: new.date,
    source: tags.key(new.source),
    region: tags.key(new.region),
    genre: tags.key(new.genre),
    text: new.text,
  }

  counted = request.compute(() => Counted(passage))
  if counted.words == 0 { fail bad_field("text", "must have a word") }
  database.write(request, collector.caller, (state, tx) => {
    access.check_may_collect(tx.role)  // The rule is about the role that the change is made with.
    if passage.date < first_date { fail bad_field("date", "can't be before 1400-01-01") }
    if not has_begun_somewhere(passage.date, tx.now) {
      fail bad_field("date", "can't be in the future")
    }

    id = state.corpus.append(tx.user_id, counted)
    is_copy = state.corpus.is_copy((passage.date, id))
    Created(Receipt { id, words: counted.words, is_copy }).respond()
  })
}

// An earlier year is likely a typo, and could give the default timeline too many periods for good.
const first_date = Date { year: 1400, month: 1, day: 1 }

// No time zone is more than 14 hours ahead of UTC.
fn has_begun_somewhere(date: Date, now: Moment) -> Bool { date.start_of_day() <= now + 14h }

data PassageReply is Json {
  id: PassageId,
  date: Date,
  source: Text,
  region: Text,
  genre: Text,
  is_copy: Bool,
  text: Text,
}

fn show(researcher: Researcher, request: Request, id: PassageId) -> PassageReply {
  database.read(request, state => error.found(reply_for(researcher, state.corpus, id)))
}

fn reply_for(researcher: Researcher, corpus: Corpus, id: PassageId) -> PassageReply? {
  Passage { date, source, region, genre, text } = try researcher.read(corpus, id)
  PassageReply { id, date, source, region, genre, is_copy: corpus.is_copy((date, id)), text }
}

// `after` is the previous page's `next`, which is the id of its last passage.
data Paging is http.Query { after: PassageId?, limit: ListSize = 50 }

data Page { passages: List<PassageReply>, next: PassageId? }
Page is Json { writes_null = true }

// Lists the passages that use a term, copies included, oldest first.
fn search(
  researcher: Researcher,
  request: Request,
  _: Only<Question, Paging>,
  question: Question,
  paging: Paging,
) -> Page {
  (term, slice) = question.read()
  database.read(request, state => {
    ids = state.corpus.observe(term, slice).filter(it => it.uses > 0).map(it => it.id)
    var start = 0
    if paging.after is some(last) {
      start = 1 + (ids.find(last) else fail bad_field("after", "isn't one of these passages"))
    }

    shown = ids[start..].first_items(paging.limit)
    Page {
      passages: shown.map(
        id => reply_for(researcher, state.corpus, id) else panic("every sample has a passage")
      ),
      next: if start + shown.size < ids.size { shown.last() } else { none },
    }
  })
}
