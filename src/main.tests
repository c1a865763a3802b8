// These tests run the real main on a simulated network, disk and clock.
import net
import tasks
import server/scenarios { checkpoint, power_loss, send_sigterm, set_disk_fault, start, write_bytes }
import ./samples { borrowed_plan, borrowing_playtest, hero_playtest, pinned_plan }

with scenarios

const tester_token = "tester-token-0123456789"
const other_tester_token = "other-tester-token-0123456789"
const programmer_token = "programmer-token-0123456789"

// Starts the server, with a programmer signed in on the connection "ann".
fn with_server(scenario: fn()) {
  settings: List<Text> = [
    "TESTERS=lab:{tester_token},home:{other_tester_token},cafe:short-tester",
    "PROGRAMMERS=ann:{programmer_token},cy:short-coder",
    "--listen",
    "127.0.0.1:8090",
  ]
  scenarios.run(main, settings: settings.map(setting => setting[..]), () => {
    sign_in_programmer("ann")
    scenario()
  })
}

fn sign_in_programmer(connection: Str) {
  expect send(connection, "AUTH {programmer_token}") == "OK programmer"
}

fn sign_in_tester(connection: Str) {
  expect send(connection, "AUTH {tester_token}") == "OK tester"
}

// Sends a request on the named connection, which stays open. Returns the reply, which is empty if
// there wasn't one.
fn send(connection: Str, request: Str) -> Text {
  write_bytes(connection, "{request}\n", 10s).bytes().utf8_lossy().trim_end()
}

// Signs in "rig", which sends the reports, while "ann" sends the declarations.
fn send_playtest(lines: [Text]) {
  sign_in_tester("rig")
  for line in lines {
    is_report = line.cut(' ').0 is "ENTER" | "USE" | "TIME"
    expect send(if is_report { "rig" } else { "ann" }, line) == "OK"
  }
}

// Expects the server to answer this and hang up.
fn expect_goodbye(connection: Str, request: Str, goodbye: Str) {
  reply = write_bytes(connection, "{request}\n", 10s)
  expect reply.bytes().utf8_lossy().trim_end() == goodbye
  expect reply.is_closed()
}

test "a screen's latest allowance survives a power failure" {
  with_server(() => {
    expect send("ann", "SCREEN cave 900") == "OK"
    expect send("ann", "SCREEN cave 500") == "OK"

    power_loss()
    start([])
    sign_in_programmer("after")
    expect send("after", "STATUS") == "OK 1\nscreen cave allowance=500"
  })
}

test "a bad argument leaves the connection open, and a line that isn't a command closes it" {
  with_server(() => {
    for connection in ["first", "second"] { sign_in_programmer(connection) }
    expect send("first", "SCREEN cave -1") == "ERR bad"
    expect send("first", "SCREEN cave") == "ERR args"
    expect_goodbye("first", "HELLO\nSCREEN cave 1", "ERR unknown")
    expect_goodbye("second", "SCREEN {"x".repeat(17_000)} 1", "ERR too_long")
    expect send("ann", "STATUS") == "OK 0"
  })
}

test "tabs, extra spaces and a carriage return are allowed in a line, but an empty line isn't" {
  with_server(() => {
    expect send("ann", "BUILD 1") == "OK"
    expect send("ann", " SCREEN\thub  5 \r") == "OK"
    expect send("ann", "STATUS") == "OK 2\nbuild 1\nscreen hub allowance=5"
    expect_goodbye("ann", "", "ERR unknown")
  })
}

test "a write that doesn't fit on the disk is refused, and works once there's room" {
  with_server(() => {
    set_disk_fault(:full)
    expect send("ann", "SCREEN cave 500") == "ERR full"
    expect send("ann", "STATUS") == "OK 0"

    set_disk_fault(:ok)
    expect send("ann", "SCREEN cave 500") == "OK"
  })
}

test "a shutdown doesn't wait for an idle client" {
  with_server(() => {
    expect send("ann", "STATUS") == "OK 0"
    since = checkpoint()
    send_sigterm()
    expect since.exit_codes() == [0]
    expect checkpoint().at - since.at < 1000
  })
}

test "a client without a known token is turned away before anything runs" {
  with_server(() => {
    greeting = each("STATUS", "AUTH", "AUTH wrong", "AUTH ann", "")
    expect_goodbye("stranger", "{greeting}\nSCREEN cave 1", "ERR token")
    expect send("ann", "STATUS") == "OK 0"
  })
}

test "the server won't start with a token that has both roles" {
  with_server(() => {
    send_sigterm()
    since = checkpoint()
    start(["PROGRAMMERS=ann:{tester_token}"])
    expect since.exit_codes() == [2]
  })
}

// Guesses are only limited for short tokens from public addresses.
fn come_from_public_address() {
  for _ in 0..1_000 {
    Net.peer_key.answer_next(net.PeerKey { network: 7, subnet: 7, is_public: true })
  }
}

test "a programmer who signs in again and again isn't taken for a guesser" {
  with_server(() => {
    come_from_public_address()
    for i in 0..40 { expect send("cy-{i}", "AUTH short-coder") == "OK programmer" }
  })
}

test "only wrong tokens use up an address's 30 guesses, one each" {
  with_server(() => {
    come_from_public_address()
    (token, welcome) = each(("short-tester", "OK tester"), ("short-coder", "OK programmer"))
    for i in 0..29 {
      expect send("wrong-{i}", "AUTH guess-{i}") == "ERR token"
      expect send("right-{i}", "AUTH {token}") == welcome
    }

    // A guess is given back every 2 seconds, so it takes a few more to be sure that none is left.
    _ = tasks.map_index(10, i => send("more-{i}", "AUTH guess"))
    expect send("late", "AUTH {token}") == "ERR token"
    sign_in_tester("long-token")
    sign_in_programmer("other-long-token")
  })
}

test "a test machine can't do what's for programmers" {
  with_server(() => {
    sign_in_tester("rig")
    for request in [
      "BUILD b1", "SCREEN cave 1", "IGNORE * fog", "HEED * fog", "FORGET b1", "STATUS",
      "PLAN cave low", "SHADER b1 rock r1", "BORROW b2 b1", "PIN cave hero", "UNPIN cave hero",
      "SCREEN cave -",
    ] {
      expect send("rig", request) == "ERR forbidden"
    }

    expect send("ann", "STATUS") == "OK 0"
  })
}

// What a test machine is told mustn't give away the build, the screens or what's in a list.
test "a test machine gets the same replies, whatever has been declared" {
  with_server(() => {
    sign_in_tester("rig")
    for line in each("", "BUILD b1", "BUILD b2", "BUILD b1\nSCREEN hub 9\nIGNORE * fog").lines() {
      expect send("ann", line) == "OK"
    }

    for (request, reply) in [
      ("ENTER b1 low s1 1 hub", "OK"),
      ("USE b1 low s1 hub water fog=1 5 -", "OK"),
      ("USE b1 low s1 cave water fog=1 5 -", "ERR not_entered"),
      ("TIME b1 low farm water fog=1 5 -", "OK"),
      ("PLAN hub low", "ERR forbidden"),
      ("PLAN cave high", "ERR forbidden"),
      ("FORGET b1", "ERR forbidden"),
      ("HEED water fog", "ERR forbidden"),
      ("PIN hub water", "ERR forbidden"),
      ("UNPIN hub water", "ERR forbidden"),
      ("SCREEN hub -", "ERR forbidden"),
      ("STATUS", "ERR forbidden"),
    ] {
      expect send("rig", request) == reply
    }
  })
}

test "machines that start sessions at once are each counted, and a repeat isn't" {
  with_server(() => {
    for i in 0..3 { sign_in_tester("rig-{i}") }
    replies = simulate(
      only: [],
      () => tasks.map_index(3, i => send("rig-{i}", "ENTER b1 low s{i % 2} 1 hub")),
    )
    expect replies == ["OK", "OK", "OK"]
    expect send("rig-0", "ENTER b1 low s0 3 cave") == "ERR gap"
    expect send("ann", "STATUS") == "OK 1\nreports b1 low sessions=2"
  })
}

test "senders that use one name for a session at once each get their own" {
  with_server(() => {
    sign_in_tester("lab")
    expect send("home", "AUTH {other_tester_token}") == "OK tester"
    expect send("ann", "BUILD b1\nSCREEN hub 100") == "OK\nOK"
    replies = simulate(
      only: [],
      () => tasks.map(
        [("lab", "yard"), ("home", "well"), ("ann", "yard")],
        ((sender, level)) => send(sender, "ENTER b1 low s1 1 hub\nENTER b1 low s1 2 {level}"),
      ),
    )
    expect replies.all(reply => reply == "OK\nOK")

    expect send("lab", "USE b1 low s1 well moss - 30 -") == "ERR not_entered"
    expect send("home", "USE b1 low s1 well moss - 30 -") == "OK"
    expect send("ann", "PLAN hub low") == """
      OK 5
      list build=b1 allowance=100 time=30 stutter_before=10 stutter_after=0
      level hub chance=100.00% sessions=3
      level yard chance=66.67% sessions=2
      level well chance=33.33% sessions=1
      prepare moss - time=30 chance=33.33% level=well merged=1
      """
  })
}

// Signs in "rig", which starts two sessions of the current build in the hub.
fn begin_playtest() {
  sign_in_tester("rig")
  expect send("ann", "BUILD b1\nSCREEN hub 100") == "OK\nOK"
  expect send("rig", "ENTER b1 low s1 1 hub\nENTER b1 low s2 1 hub") == "OK\nOK"
}

// This runs many times, with a crash, a power loss or a bad disk at each step inside `simulate`.
test "whatever fails, a confirmed report is kept, and one that's sent again counts once" {
  with_server(() => {
    begin_playtest()
    report = "USE b1 low s1 hub rock - 20 vs=30"
    reply = simulate(() => send("rig", report))

    sign_in_programmer("reader")
    expected = "prepare rock - time=50 chance=50.00% level=hub merged=1"
    plan = send("reader", "PLAN hub low")
    expect plan.ends_with(expected) or (reply != "OK" and plan.ends_with("sessions=2"))

    sign_in_tester("retry")
    expect send("retry", report) == "OK"
    expect send("reader", "PLAN hub low").ends_with(expected)
  })
}

// Signs in "rig", whose sessions a and b time rock at 20000 and 400000.
fn time_rock_twice() {
  sign_in_tester("rig")
  expect send("ann", "BUILD 1\nSCREEN hub 100000") == "OK\nOK"
  for (session, time) in [("a", 20_000), ("b", 400_000)] {
    expect send("rig", "ENTER 1 pc {session} 1 hub") == "OK"
    expect send("rig", "USE 1 pc {session} hub rock - {time} -") == "OK"
  }
}

const plan_without_freak = """
  OK 3
  list build=1 allowance=100000 time=22000 stutter_before=22000 stutter_after=0
  level hub chance=100.00% sessions=3
  prepare rock - time=22000 chance=100.00% level=hub merged=1
  """

test "a third timing reveals a freak, which stays one after a crash and repeats" {
  with_server(() => {
    time_rock_twice()
    expect send("ann", "PLAN hub pc")
      .ends_with("stutter rock - time=400000 chance=100.00% level=hub merged=1")
    expect send("rig", "ENTER 1 pc c 1 hub\nUSE 1 pc c hub rock - 22000 -") == "OK\nOK"
    expect send("ann", "PLAN hub pc") == plan_without_freak

    scenarios.kill()
    start([])
    sign_in_programmer("reader")
    sign_in_tester("retry")
    for _ in 0..3 {
      expect send("retry", "USE 1 pc b hub rock - 400000 -") == "OK"
    }

    expect send("reader", "PLAN hub pc") == plan_without_freak
  })
}

// If the freak were in the sample twice, it would be the usual time.
test "whatever fails, a timing that's sent again is in the sample once" {
  with_server(() => {
    time_rock_twice()
    expect send("rig", "ENTER 1 pc c 1 hub\nUSE 1 pc c hub rock - 22000 -") == "OK\nOK"
    expect send("rig", "ENTER 1 pc d 1 hub\nUSE 1 pc d hub rock - 21000 -") == "OK\nOK"
    expect send("rig", "ENTER 1 pc e 1 hub") == "OK"
    report = "USE 1 pc e hub rock - 500000 -"
    _ = simulate(() => send("rig", report))

    sign_in_programmer("reader")
    sign_in_tester("retry")
    expect send("retry", report) == "OK"
    expect send("reader", "PLAN hub pc")
      .ends_with("prepare rock - time=22000 chance=100.00% level=hub merged=1")
  })
}

test "senders that time a shader at once are each in its sample, and a repeat isn't" {
  with_server(() => {
    for connection in ["lab", "retry"] { sign_in_tester(connection) }
    expect send("home", "AUTH {other_tester_token}") == "OK tester"
    expect send("ann", "BUILD 1\nSCREEN hub 100000") == "OK\nOK"
    replies = simulate(
      only: [],
      () => tasks.map(
        [("lab", 400_000), ("retry", 400_000), ("home", 20_000), ("ann", 22_000)],
        ((sender, time)) => send(sender, "ENTER 1 pc a 1 hub\nUSE 1 pc a hub rock - {time} -"),
      ),
    )
    expect replies.all(reply => reply == "OK\nOK")
    expect send("ann", "PLAN hub pc") == plan_without_freak
  })
}

test "a plan that races with a new build and a late report is all of one build" {
  with_server(() => {
    begin_playtest()
    sign_in_programmer("bo")
    expect send("rig", "ENTER b2 low s1 1 hub\nUSE b2 low s1 hub new - 5 -") == "OK\nOK"
    (plan, _, _) = simulate(
      only: [],
      () => tasks.all(
        () => send("ann", "PLAN hub low"),
        () => { expect send("bo", "BUILD b2") == "OK" },
        () => { expect send("rig", "USE b1 low s1 hub old - 5 -") == "OK" },
      ),
    )
    is_new = plan.contains("build=b2") and plan.contains(" new ") and not plan.contains(" old ")
    expect is_new or (plan.contains("build=b1") and not plan.contains(" new "))
    expect send("ann", "PLAN hub low")
      .ends_with("sessions=1\nprepare new - time=5 chance=100.00% level=hub merged=1")
  })
}

test "of forgetting a build and making it current at once, it's either whole or gone" {
  with_server(() => {
    begin_playtest()
    sign_in_programmer("bo")
    expect send("ann", "BUILD b2") == "OK"
    (forgot, restored) = simulate(
      only: [],
      () => tasks.all(() => send("ann", "FORGET b1"), () => send("bo", "BUILD b1")),
    )
    expect (forgot, restored) is ("OK", "OK") | ("OK", "ERR forgetting") | ("ERR current", "OK")
    expect send("ann", "STATUS")
      .ends_with(if forgot == "OK" { "allowance=100" } else { "b1 low sessions=2" })
  })
}

test "whatever fails, sending FORGET again finishes the job" {
  with_server(() => {
    begin_playtest()
    expect send("ann", "BUILD b2") == "OK"
    _ = simulate(() => send("ann", "FORGET b1"))

    sign_in_programmer("retry")
    expect send("retry", "FORGET b1") == "OK"
    expect send("retry", "STATUS") == "OK 2\nbuild b2\nscreen hub allowance=100"
  })
}

// Leaves b1 outdated, with 66 rows for each shader. A FORGET removes up to 500 in each batch.
fn outdate_large_build(shaders: Size) {
  begin_playtest()
  for shader in 0..shaders {
    pieces = List.filled_by(64, i => "p{shader}.{i}=9").join(",")
    expect send("rig", "USE b1 low s1 hub shader{shader} - 9 {pieces}") == "OK"
  }

  expect send("ann", "BUILD b2") == "OK"
}

test "FORGET replies only when the last batch is gone from the disk" {
  with_server(() => {
    outdate_large_build(160)
    expect send("ann", "FORGET b1") == "OK"

    power_loss()
    start([])
    sign_in_programmer("after")
    expect send("after", "STATUS") == "OK 2\nbuild b2\nscreen hub allowance=100"

    // The last of the pieces would take 9 if its old row were left.
    expect send("after", "BUILD b1\nENTER b1 low s1 1 hub") == "OK\nOK"
    expect send("after", "USE b1 low s1 hub shader99 - 1 p99.9=2") == "OK"
    expect send("after", "PLAN hub low")
      .ends_with("sessions=1\nprepare shader99 - time=3 chance=100.00% level=hub merged=1")
  })
}

test "two FORGETs of a large build at once both finish it, and another build's report is kept" {
  with_server(() => {
    outdate_large_build(8)
    sign_in_programmer("bo")
    forget = "FORGET b1\nSTATUS"
    (first, second, reported) = simulate(
      only: [],
      () => tasks.all(
        () => send("ann", forget),
        () => send("bo", forget),
        () => send("rig", "ENTER b10 low s1 1 hub"),
      ),
    )
    for reply in [first, second] {
      expect reply.starts_with("OK\nOK") and not reply.contains("b1 ")
    }

    expect reported == "OK"
    expect send("ann", "STATUS")
      == "OK 3\nbuild b2\nscreen hub allowance=100\nreports b10 low sessions=1"
  })
}

test "whatever fails between its batches, a build is whole, marked as forgetting, or gone" {
  with_server(() => {
    outdate_large_build(8)
    reply = simulate(() => send("ann", "FORGET b1"))

    // If only its connection was lost, the FORGET may still be running.
    if reply != "OK" { scenarios.wait(10s) }

    sign_in_programmer("retry")
    status = send("retry", "STATUS")
    if status.ends_with("forgetting b1") {
      expect reply != "OK"
      expect send("retry", "BUILD b1") == "ERR forgetting"
    } else if status.contains("b1") {
      expect reply != "OK"
      expect send("retry", "SCREEN hub 99999\nBUILD b1") == "OK\nOK"
      expect send("retry", "PLAN hub low").count("\nprepare ") == 8
    } else {
      expect status == "OK 2\nbuild b2\nscreen hub allowance=100"
    }
  })
}

test "a small build can be forgotten while the disk is full" {
  with_server(() => {
    outdate_large_build(8)
    scenarios.main_host().edit_disk(disk => disk.free_bytes = 0)
    expect send("rig", "ENTER b2 low s1 1 hub") == "ERR full"
    expect send("ann", "FORGET b1") == "OK"
    expect send("ann", "STATUS") == "OK 2\nbuild b2\nscreen hub allowance=100"
  })
}

// A removal is logged too, and the store's reserve on the disk holds only about a megabyte of them.
test "a FORGET that a full disk cuts short is finished once there's room" {
  with_server(() => {
    begin_playtest()
    for shader in 0..200 {
      pieces = List.filled_by(64, i => "{(shader * 64 + i).zero_pad(128)}=9").join(",")
      expect send("rig", "USE b1 low s1 hub shader{shader} - 9 {pieces}") == "OK"
    }

    expect send("ann", "BUILD b2") == "OK"
    scenarios.main_host().edit_disk(disk => disk.free_bytes = 0)
    expect send("ann", "FORGET b1") == "ERR full"
    expect send("ann", "STATUS").ends_with("forgetting b1")

    scenarios.main_host().edit_disk(disk => disk.free_bytes = 100_000_000)
    expect send("ann", "FORGET b1") == "OK"
    expect send("ann", "STATUS") == "OK 2\nbuild b2\nscreen hub allowance=100"
    expect send("rig", "ENTER b2 low s1 1 hub") == "OK"
  })
}

// ## Borrowing

test "fingerprints and lenders survive a crash, and a test machine can't change them" {
  with_server(() => {
    send_playtest(borrowing_playtest)
    expect send("rig", "SHADER 2 rock r2\nBORROW 2 -") == "ERR forbidden\nERR forbidden"

    if each(true, false) { scenarios.kill() } else { power_loss() }
    start([])
    sign_in_programmer("after")
    expect send("after", "PLAN hub pc") == borrowed_plan
    expect send("after", "STATUS").ends_with("shaders 1 count=3\nshaders 2 count=2\nborrow 2 1")
  })
}

test "whatever fails, a confirmed TIME, SHADER or BORROW is kept, and a repeat counts once" {
  with_server(() => {
    send_playtest(borrowing_playtest)
    (request, effect) = each(
      ("TIME 2 pc farm water fog=1 25000 new=6000", "prepare water fog=1 time=31000 "),
      ("SHADER 2 water w1", "prepare water fog=1 time=25000 "),
      ("BORROW 2 0,1", "borrowed 0 "),
    )
    reply = simulate(() => send("ann", request))

    sign_in_programmer("retry")
    plan = send("retry", "PLAN hub pc")
    expect plan.contains(effect) or (reply != "OK" and plan == borrowed_plan)

    expect send("retry", request) == "OK"
    expect send("retry", "PLAN hub pc").contains(effect)
    expect send("retry", "STATUS").count("reports 2 pc sessions=1\n") == request.count("TIME")
  })
}

test "a session that's begun by a TIME and an ENTER at once is one session" {
  with_server(() => {
    send_playtest(borrowing_playtest)
    for connection in ["farm", "other"] { sign_in_tester(connection) }
    replies = simulate(
      only: [],
      () => tasks.all(
        () => send("rig", "ENTER 2 pc a 1 hub\nENTER 2 pc a 2 yard"),
        () => send("farm", "TIME 2 pc a water fog=1 25000 -"),
        () => send("other", "TIME 2 pc b water fog=1 26000 -"),
      ),
    )
    expect replies == ("OK\nOK", "OK", "OK")
    expect send("rig", "ENTER 2 pc a 3 hub") == "OK"
    expect send("ann", "STATUS").contains("reports 2 pc sessions=2\n")
    expect send("ann", "PLAN hub pc").contains("prepare water fog=1 time=26000 chance=33.33% ")
  })
}

test "a plan that races with a lender's FORGET has all of it or none, and no new list keeps it" {
  with_server(() => {
    send_playtest(borrowing_playtest)
    for shader in 0..8 {  // so that the FORGET takes two batches
      pieces = List.filled_by(64, i => "p{shader}.{i}=9").join(",")
      expect send("rig", "TIME 1 deck farm shader{shader} - 9 {pieces}") == "OK"
    }

    for connection in ["bo", "cy"] { sign_in_programmer(connection) }
    (forgot, plan, borrowed) = simulate(
      only: [],
      () => tasks.all(
        () => send("ann", "FORGET 1"),
        () => send("bo", "PLAN hub pc"),
        () => send("cy", "BORROW 3 0,1"),
      ),
    )
    expect forgot == "OK" and (plan == borrowed_plan or plan == "ERR no_reports")

    // The BORROW came before the FORGET, during it or after it.
    status = send("ann", "STATUS").trim_prefix("OK 3\n").trim_prefix("OK 4\n")
    lists = status.strip_prefix("build 2\nscreen hub allowance=100000\nshaders 2 count=2")
    expect (borrowed, lists else status) is ("OK", "\nborrow 3 0")
      | ("ERR forgetting", "")
      | ("OK", "\nborrow 3 0,1")
  })
}

test "whatever fails, a lender is whole or off every list, and a second FORGET leaves nothing" {
  set_time_limit(120s)
  with_server(() => {
    send_playtest(borrowing_playtest)
    for borrower in 0..260 {  // so that the lists take two batches
      expect send("ann", "BORROW b{borrower} a,1,b") == "OK"
    }

    reply = simulate(() => send("ann", "FORGET 1"))

    // If only its connection was lost, the FORGET may still be running.
    if reply != "OK" { scenarios.wait(10s) }

    sign_in_programmer("retry")
    (status, plan) = (send("retry", "STATUS"), send("retry", "PLAN hub pc"))
    if plan == borrowed_plan {
      expect reply != "OK" and status.count(" a,1,b") == 260
    } else {
      expect plan == "ERR no_reports" and status.count(" a,b") == 260
    }

    expect send("retry", "FORGET 1") == "OK"
    after = send("retry", "STATUS")
    expect after.starts_with("OK 263\nbuild 2\nscreen hub allowance=100000\nshaders 2 count=2\n")
    expect after.count(" a,b") == 260
  })
}

// ## Pins

test "a pin survives a crash, and a test machine can't take it back" {
  with_server(() => {
    send_playtest(hero_playtest)
    before = send("ann", "PLAN cave pc")
    expect send("ann", "PIN cave hero\nPIN cave hero") == "OK\nOK"
    expect send("rig", "UNPIN cave hero\nPIN cave lava") == "ERR forbidden\nERR forbidden"

    if each(true, false) { scenarios.kill() } else { power_loss() }
    start([])
    sign_in_programmer("after")
    expect send("after", "PLAN cave pc") == pinned_plan
    expect send("after", "UNPIN cave hero") == "OK"
    expect send("after", "PLAN cave pc") == before
  })
}

test "whatever fails, a confirmed PIN or UNPIN is kept, and can be sent again" {
  with_server(() => {
    send_playtest(hero_playtest)
    unpinned_plan = send("ann", "PLAN cave pc")
    (earlier, before, request, after) = each<(Str, Str, Str, Str)>(
      ("UNPIN cave hero", unpinned_plan, "PIN cave hero", pinned_plan),
      ("PIN cave hero", pinned_plan, "UNPIN cave hero", unpinned_plan),
    )
    expect send("ann", earlier) == "OK"
    reply = simulate(() => send("ann", request))

    sign_in_programmer("retry")
    plan = send("retry", "PLAN cave pc")
    expect plan == after or (reply != "OK" and plan == before)

    expect send("retry", request) == "OK"
    expect send("retry", "PLAN cave pc") == after
  })
}

test "programmers who pin at once make one pin each at most, and a racing plan has all or none" {
  with_server(() => {
    send_playtest(hero_playtest)
    before = send("ann", "PLAN cave pc")
    for connection in ["bo", "cy"] { sign_in_programmer(connection) }
    (plan, first, second) = simulate(
      only: [],
      () => tasks.all(
        () => send("ann", "PLAN cave pc"),
        () => send("bo", "PIN cave hero\nPIN hub moss"),
        () => send("cy", "PIN cave hero\nUNPIN hub hero"),
      ),
    )
    expect first == "OK\nOK" and second == "OK\nOK"
    expect plan == before or plan == pinned_plan
    expect send("ann", "STATUS").ends_with("sessions=2\npin cave hero\npin hub moss")
  })
}

// ## Removing a screen

test "a removed screen stays removed after a crash, and a test machine can't remove one" {
  with_server(() => {
    send_playtest(hero_playtest)
    expect send("ann", "SCREEN cave -") == "OK"
    expect send("rig", "SCREEN hub -") == "ERR forbidden"
    before = send("ann", "PLAN hub pc")
    expect before.contains("\nlevel cave ")

    if each(true, false) { scenarios.kill() } else { power_loss() }
    start([])
    sign_in_programmer("after")
    expect send("after", "PLAN hub pc") == before
    expect send("after", "PLAN cave pc") == "ERR no_screen"
  })
}

test "whatever fails, a confirmed removal of a screen is kept, and can be sent again" {
  with_server(() => {
    expect send("ann", "SCREEN cave 500") == "OK"
    reply = simulate(() => send("ann", "SCREEN cave -"))

    sign_in_programmer("retry")
    status = send("retry", "STATUS")
    expect status == "OK 0" or (reply != "OK" and status == "OK 1\nscreen cave allowance=500")
    expect send("retry", "SCREEN cave -\nSTATUS") == "OK\nOK 0"
  })
}

test "of removing a screen and pinning to it at once, just one succeeds" {
  with_server(() => {
    sign_in_programmer("bo")
    expect send("ann", "SCREEN cave 500") == "OK"
    (removed, pinned) = simulate(
      only: [],
      () => tasks.all(() => send("ann", "SCREEN cave -"), () => send("bo", "PIN cave hero")),
    )
    expect (removed, pinned, send("ann", "STATUS")) is ("OK", "ERR no_screen", "OK 0")
      | ("ERR pinned", "OK", "OK 2\nscreen cave allowance=500\npin cave hero")
  })
}
