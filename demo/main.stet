// An activity screen, newest first, over three sources that each resume in their own way. Like a
// web handler, it keeps nothing between pages but the token, which remembers where each source goes
// on.

import mergepage { Batch, Cursor, Entry, Need }

data Event { id: Int, hour: Int, text: Text }

const comments: List<Event> = [
  Event { id: 14, hour: 17, text: "Ann wrote: thanks!" },
  Event { id: 13, hour: 12, text: "Bo wrote: approved" },
  Event { id: 12, hour: 12, text: "Cy wrote: looks good" },
  Event { id: 11, hour: 9, text: "Ann wrote: draft coming" },
]

const uploads: List<Event> = [
  Event { id: 3, hour: 12, text: "Ann uploaded final.pdf" },
  Event { id: 2, hour: 10, text: "Ann uploaded draft.pdf" },
]

const payments: List<Event> = [
  Event { id: 507, hour: 16, text: "Bo paid $120" },
  Event { id: 981, hour: 15, text: "Cy paid $80" },
  Event { id: 244, hour: 15, text: "Di paid $40" },
  Event { id: 730, hour: 8, text: "Bo paid a deposit" },
]

data BadPosition {}

// Like a database: WHERE (hour, id) < (?, ?) ORDER BY hour DESC, id DESC LIMIT ?
// Comparing the hour alone would skip the rest of a run of equal hours.
fn fetch_comments(need: Need<Int>) -> Batch<Int, Event> {
  after = need.after else return answer(need, comments, need.amount)
  id = after.id.to_int() else fail BadPosition {}
  answer(need, comments.filter(event => (event.hour, event.id) < (after.key, id)), need.amount)
}

// Like a service with ?offset= and ?limit=
// If an upload has since been added or deleted before the position, this fails with SourceShifted.
fn fetch_uploads(need: Need<Int>) -> Batch<Int, Event> {
  rest = uploads[min(need.checked_offset(), uploads.size)..]
  limit = need.checked_amount()
  need.checked_answer(entries_of(rest.first_items(limit)), has_more: rest.size > limit)
}

// Like a service with ?starting_after=, whose ids are in no order, and which sends two at a time.
// That's safe only because a payment's hour never changes.
fn fetch_payments(need: Need<Int>) -> Batch<Int, Event> {
  after = need.after else return answer(need, payments, 2)
  at = payments.find_where(event => "{event.id}" == after.id) else fail BadPosition {}
  answer(need, payments[at + 1..], 2)
}

fn answer(need: Need<Int>, rest: [Event], limit: Int) -> Batch<Int, Event> {
  need.answer(entries_of(rest.first_items(limit)), has_more: rest.size > limit)
}

fn entries_of(events: [Event]) -> List<Entry<Int, Event>> {
  events.map(event => Entry { key: event.hour, id: "{event.id}", value: event })
}

fn fetch(need: Need<Int>) -> Batch<Int, Event> {
  Console.print("  (fetching {need.amount} from {need.source})")
  match need.source {
    "comments" => fetch_comments(need)
    "uploads" => fetch_uploads(need)
    "payments" => fetch_payments(need)
    else => panic("the cursor has no other source")
  }
}

// The token is for the next page, or after the last page, for polling.
data Reply { events: List<Event>, token: Text, is_last: Bool }

// After a SourceShifted, a handler would tell the reader that the list has changed, and drop the
// token.
fn load_page(token: Str?) -> Reply {
  start = Cursor<Int>.start(["comments", "uploads", "payments"], :descending, remembers: true)
  cursor = if token is some(text) { start.resume(text) } else { start }
  var batches = List<Batch<Int, Event>>()
  loop {
    match cursor.next_page(batches, 4) {
      :full(page) => return Reply { events: page.items, token: page.cursor.token(), is_last: false }
      :last(page) => return Reply { events: page.items, token: page.cursor.token(), is_last: true }
      // The first answer often makes the other needs unnecessary.
      :partial(_, needs) => batches.push(fetch(needs[0]))
    }
  }
}

fn main() {
  var token: Text? = none, number = 1
  loop {
    Console.print("Page {number}")
    reply = load_page(token)
    for event in reply.events { Console.print("  {event.hour.zero_pad(2)}:00 {event.text}") }
    if reply.is_last { return }
    token = reply.token
    number += 1
  }
}
