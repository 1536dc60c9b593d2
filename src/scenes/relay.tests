// Stands between the access test's laptops and the server. That test changes one field of a report
// at a time, so on its own it repeats a `sequence`, sends `booked` and `at` apart, and answers
// prompts that were never sent. The relay fills those in, as a real laptop would.
import json { Json }
import net
import server/scenarios
import ../report { Outcome }

pub const port: net.Port = 8700

data DraftAnswer { prompt: Int, outcome: Outcome, at: Moment? }
data Draft is Json { sequence: Int, answers: List<DraftAnswer> = [], rest: json.Unknown }

data OpenPrompt { number: Int }
data Directions is Json { prompt: OpenPrompt }

pub fn serve() {
  listener = net.listen("127.0.0.1", port) catch _ { panic("the relay can't listen") }
  scenarios.each_new(
    () => next_client(listener),
    client => {
      request = scenarios.request_on(client) else return
      client.add(respond(request)) catch _ { panic("the test's client hung up") }
    },
  )
}

fn next_client(listener: net.Conn) -> net.Conn? {
  loop {
    match take listener.next_client() {
      :ok(client) => return client
      :not_yet => {}
      :done => return none
    }
  }
}

// Anything but a report is passed on as it is, and so are a report's credentials.
fn respond(request: [u8]) -> List<u8> {
  (head, rest) = request.cut_bytes("\r\n\r\n")
  body = rest?.utf8() else return forward(request)
  var draft = json.try_decode<Draft>(body) else return forward(request)
  if draft.answers.is_empty() { return send(head, body.size, draft) }

  // A report with no answers finds out which prompt is open.
  asked = send(head, body.size, Draft { ..draft, answers: [] }).utf8_lossy()
  if json.try_decode<Directions>(asked.cut_text("\r\n\r\n").1 else "") is some(directions) {
    draft.answers[0].prompt = directions.prompt.number
  }

  for edit answer in draft.answers {
    if answer.outcome is :booked { answer.at = answer.at else (Clock.now() + 3h) }
    if answer.at is not none { answer.outcome = :booked }
  }

  send(head, body.size, draft)
}

// `head` came with a body of `size` bytes.
fn send(head: [u8], size: Int, draft: Draft) -> List<u8> {
  body = json.encode(Draft { ..draft, sequence: Clock.now().micros() })
  resized = head.replace("content-length: {size}", "content-length: {body.size}")
  forward(concat([resized, "\r\n\r\n", body]))
}

fn forward(request: [u8]) -> List<u8> {
  var response = List<u8>()
  _ = scenarios.exchange(scenarios.port, request, timeout: 60_000, over: 0, edit response)
  response
}
