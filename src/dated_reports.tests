// Reports that are dated at about the server's own time.
import json
import server/scenarios { Reply, TestClient, move_clock, start }
import ./office { is_bad_field, report, score, with_server }
import ./sample { set_up_reported, highway, lighting, paving }

with scenarios

// Returns the time that the next edits will all be given. The store's time stands still when the
// clock is set back by under a minute.
fn stop_time(lena: TestClient) -> Moment {
  move_clock(3h)
  filed = report(lena, highway, lighting, 40)
  move_clock(-30s)
  as_of_in(filed)
}

fn as_of_in(reply: Reply) -> Moment { json.decode<Moment>(reply.json_at("as_of")) }

fn report_as_of(lena: TestClient, progress: Int, as_of: Moment?) -> Reply {
  var body = json.object().put("milestone", paving).put("progress", progress)
  if as_of is some(moment) { body = body.put("as_of", moment) }
  lena.post("/nodes/{highway}/reports", body.finish())
}

test "a report may be dated up to 2 seconds ahead, and keeps that time" {
  with_server(() => {
    lena = set_up_reported().lena
    now = stop_time(lena)
    for (progress, ahead, status) in [
      (81, 900us, "applied"),
      (82, 2s, "applied"),
      (83, 1s, "superseded"),
    ] {
      filed = report_as_of(lena, progress, now + ahead)
      expect filed.status() == 201 and filed.text_at("status") == status
      expect as_of_in(filed) == now + ahead
    }

    for ahead in [2s + 1us, 2s + 1ms] {
      expect is_bad_field(report_as_of(lena, 84, now + ahead), "as_of")
    }

    expect score(lena, paving) == 82

    start([])
    expect as_of_in(lena.get("/reports/16")) == now + 900us
  })
}

test "an undated report is superseded by one that's dated ahead, until that time comes" {
  with_server(() => {
    lena = set_up_reported().lena
    now = as_of_in(report_as_of(lena, 81, none))
    expect report_as_of(lena, 82, now + 2s).status() == 201
    expect report_as_of(lena, 83, none).text_at("status") == "superseded"
    scenarios.wait(2s)
    expect report_as_of(lena, 84, none).text_at("status") == "applied"
  })
}

// The sender's clock is this far from the server's time, or from 2 seconds after it.
data Dating { micros: Int where -3_000_000 <= it <= 3_000_000, from_limit: Bool }
type Datings = List<Dating?> where it.size <= 12

test "a report is taken unless it's over 2 seconds ahead, and the latest decides" (sent: Datings) {
  with_server(() => {
    lena = set_up_reported().lena
    now = stop_time(lena)
    var newest = as_of_in(lena.get("/reports/11"))
    for progress, dating in sent {
      as_of = dating.map(it => now + 1us * it.micros + if it.from_limit { 2s } else { 0s })
      (reply, about) = (report_as_of(lena, progress, as_of), as_of else now)
      if about - now > 2s {
        expect is_bad_field(reply, "as_of")
        continue
      }

      expect reply.status() == 201 and as_of_in(reply) == about
      expect reply.text_at("status") == if about < newest { "superseded" } else { "applied" }
      newest = max(newest, about)
    }
  })
}
