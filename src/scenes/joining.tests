// Joining and logging in, with and without an invitation.
import server/scenarios {
  BodyType, anonymous, checkpoint, count_files_containing, day, kill, run_command, start,
  start_command, wait,
}
import ./helpers { join, log_in, refusal, with_server }
import ../main

test "joining and logging in each take JSON or a form" with scenarios {
  with_server(() => {
    body_type = each(BodyType.json, BodyType.form)
    expect log_in("ann", body_type: body_type).reply.status() == 401
    expect join("ann", body_type: each(:json, :form)).client().get("/towers").status() == 200
    expect log_in("ann", body_type: body_type).client().get("/towers").status() == 200
  })
}

test "a token lasts 30 days, even if it's used daily" with scenarios {
  with_server(() => {
    ann = join("ann").client()
    wait(day - 1h)
    for _ in 0..30 {
      expect ann.get("/towers").status() == 200
      wait(day)
    }

    expect ann.get("/towers").status() == 401
    expect log_in("ann").client().get("/towers").status() == 200
  })
}

test "while an invitation is set, it takes exactly that phrase to join" with scenarios {
  with_server(() => {
    since = checkpoint()
    start(["INVITATION=keep the lamps lit"])
    wrong: List<Text?> = [
      none,
      "",
      "Keep the lamps lit",
      "keep the lamps",
      "keep the lamps lit ",
      " keep the lamps lit",
      "keep the lamps lit\0",
    ]
    var replies = wrong.map(phrase => join("ann", phrase, :json).reply)
    expect replies.all(reply => refusal(reply) == "403 not_invited")
    expect log_in("ann").reply.status() == 401

    joined = join("ann", "keep the lamps lit", :json)
    expect joined.reply.status() == 200 and joined.client().get("/towers").status() == 200
    (uninvited, taken) =
      (join("ann", body_type: :json).reply, join("ann", "keep the lamps lit", :json).reply)
    expect refusal(uninvited) == "403 not_invited" and refusal(taken) == "409 taken"

    form = join("bo", "keep the lamps lit", :form).reply
    expect form.status() == 200

    replies += [joined.reply, uninvited, taken, form]
    expect not replies.any(reply => reply.contains("the lamps"))
    expect since.places_reached("the lamps").is_empty() and count_files_containing("the lamps") == 0
  })
}

test "an invitation that isn't text is refused if one is needed, and otherwise ignored"
    with scenarios {
  with_server(() => {
    value = each("null", "12345678", "true", `["12345678"]`, `{"a":1}`, `"\u0000"`)
    body = `{"name":"ann","password":"ann password","invitation":` + value + "}"
    expect anonymous().post("/join", body).status() == 200

    start(["INVITATION=12345678"])
    expect refusal(anonymous().post("/join", body)) == "403 not_invited"
    expect refusal(anonymous().post("/join", value)) == "403 not_invited"
  })
}

test "the invitation may change at each start, and those who have joined stay" with scenarios {
  with_server(() => {
    // A command's variables last only as long as it does, so the last start has no INVITATION.
    kill()
    first = start_command("PORT=8090 DATA=data INVITATION='keep the lamps lit'")
    wait(1m)
    ann = join("ann", "keep the lamps lit", :json).client()
    first.signal(:term)
    expect first.wait_for_exit(1m) == 0

    second = start_command("PORT=8090 DATA=data INVITATION='a new tide rises'")
    wait(1m)
    expect ann.get("/towers").status() == 200 and log_in("ann").reply.status() == 200
    expect refusal(join("bo", "keep the lamps lit", :json).reply) == "403 not_invited"
    expect join("bo", "a new tide rises", :json).reply.status() == 200
    second.signal(:term)
    expect second.wait_for_exit(1m) == 0

    start([])
    expect join("cy", body_type: :json).reply.status() == 200
      and join("di", "a wrong one", :json).reply.status() == 200
  })
}

test "with an invitation of under eight characters, the server says so and touches no data"
    with scenarios {
  scenarios.run(main.main, autostart: false, () => {
    phrase = each("", "lantern", "fyrtårn")  // The last has eight bytes.
    refused = run_command(
      "DATA=data HARBOR_MASTER=master HARBOR_MASTER_PASSWORD='master password' INVITATION={phrase}"
    )
    expect refused.exit_code == 2
    expect refused.stderr.contains("INVITATION: has to have at least 8 characters")
    expect phrase == "" or not (refused.stdout + refused.stderr).contains(phrase)
    expect count_files_containing("") == 0

    start(["INVITATION=lanterns"])
    expect join("ann", "lanterns", :json).reply.status() == 200
    expect count_files_containing("") > 0
  })
}
