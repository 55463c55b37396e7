import ./helpers { new_year }
import ./messages { Report, Usage }
import ./trade { Outlook }
import ./units { FileId, MirrorId }

fn links_losing(loss_percent: scenario.Percent) -> Links {
  Links.new(Network { loss_percent }, random.new(1))
}

test "only usage reports are held back by the report delay" {
  var links = links_losing(0)
  outlook = Outlook { room: 0, reserve: 0, forecast: 0, resets: new_year }
  report = Message.report(Report { usage: Usage { outlook, made: new_year } })
  for _ in 0..100 {
    expect links.delay(report) is some(delay) and 1h <= delay <= 1h + 2s
    expect links.delay(:ask(FileId(0), MirrorId(0))) is some(delay) and 0s <= delay <= 2s
    expect links.copy_lasts(1m) == 1m
  }
}

test "the given share of messages is lost, and of copies is broken" {
  var links = links_losing(25), lost = 0, broken = 0
  for _ in 0..4000 {
    if links.delay(:ask(FileId(0), MirrorId(0))) is none { lost += 1 }
    if links.copy_lasts(1m) < 1m { broken += 1 }
  }

  expect 900 < lost < 1100 and 900 < broken < 1100
}

test "a copy with nothing to send doesn't break" {
  var links = links_losing(100)
  expect links.copy_lasts(0s) == 0s
}
