// Each test plays a scene twice, changing only a secret. It fails if any route, including one
// that's added later, then sends an outsider something different.
import calls { Seen }
import server/scenarios { anonymous }
import server/two_worlds
import ./account { joined }
import ./main { play }
import ./orders { finish_order, reopen_order }
import ./review { accept_from, return_to }
import ./utility { small_utility, Utility }
import ./worksheet
import ./years { start_next_year }

with scenarios

test "until Bo hands in, he can't tell whether Ann has" {
  set_time_limit(5m)
  two_worlds.run(play, worlds => {
    Utility { ann, bo, .. } = small_utility()
    bo.save(bo.fill_in([(1, 1)]))
    handing_in =
      Server.worksheet.hand_in(2028, ann.district_id, ann.fill_in([(4, 6)], note: "harbor"))
    _ = worlds.secretly(
      owner: ann.client,
      outsiders: [bo.client, joined("mal"), anonymous()],
      () => ann.client.post_call(handing_in),
    )
  })
}

test "nobody outside a district can tell what's in its draft" {
  set_time_limit(5m)
  two_worlds.run(play, worlds => {
    Utility { officer, ann, bo } = small_utility()
    bo.hand_in([(1, 1)])
    saving = Server.worksheet.save(2028, ann.district_id, ann.fill_in([(4, 6)], note: "harbor"))
    _ = worlds.secretly(
      owner: ann.client,
      outsiders: [officer, bo.client],
      () => ann.client.post_call(saving),
    )

    // two_worlds can't make up these writes, since each has to match what was seen.
    return_to(officer, bo)
    finish_order(officer)
    reopen_order(officer)
    bo.save(bo.fill_in([(2, 2)]))
    bo.hand_in([(1, 1)])
  })
}

test "once Bo's request is returned, he can't tell what Ann hands in" {
  set_time_limit(5m)
  two_worlds.run(play, worlds => {
    Utility { officer, ann, bo } = small_utility()
    bo.hand_in([(1, 1)])
    return_to(officer, bo)
    handing_in = Server.worksheet.hand_in(2028, ann.district_id, ann.fill_in([(4, 6)]))
    _ = worlds.secretly(
      owner: ann.client,
      outsiders: [bo.client],
      () => ann.client.post_call(handing_in),
    )
    bo.save(bo.fill_in([(2, 2)]))
  })
}

test "handing in last year's request doesn't open this year's" {
  set_time_limit(5m)
  two_worlds.run(play, worlds => {
    Utility { officer, ann, bo } = small_utility()
    bo.hand_in([(1, 1)])
    accept_from(officer, bo)
    finish_order(officer)
    start_next_year(officer)
    handing_in = Server.worksheet.hand_in(2029, ann.district_id, ann.fill_in([(4, 6)], year: 2029))
    _ = worlds.secretly(
      owner: ann.client,
      outsiders: [bo.client],
      () => ann.client.post_call(handing_in),
    )
    _ = bo.client.send(
      Server.worksheet.save(2029, bo.district_id, bo.fill_in([(2, 2)], year: 2029))
    )
  })
}

test "handing in this year's request doesn't open a year that Bo missed" {
  set_time_limit(5m)
  two_worlds.run(play, worlds => {
    Utility { officer, ann, bo } = small_utility()
    _ = worlds.secretly(owner: ann.client, outsiders: [bo.client], () => {
      ann.hand_in([(4, 6)], note: "harbor")
      officer.post_call(Server.review.accept(2028, ann.district_id, Seen.of(1)))
    })

    finish_order(officer)
    start_next_year(officer)
    _ = bo.client.post_call(
      Server.worksheet.save(2029, bo.district_id, bo.fill_in([(2, 2)], year: 2029))
    )
    bo.hand_in([(1, 1)], year: 2029)
  })
}

test "handing in this year's request doesn't open a year in which Bo's request was returned" {
  set_time_limit(5m)
  two_worlds.run(play, worlds => {
    Utility { officer, ann, bo } = small_utility()
    bo.hand_in([(1, 1)])
    return_to(officer, bo)
    _ = worlds.secretly(owner: ann.client, outsiders: [bo.client], () => {
      ann.hand_in([(4, 6)])
      officer.post_call(Server.review.accept(2028, ann.district_id, Seen.of(1)))
    })

    finish_order(officer)
    start_next_year(officer)
    ann.hand_in([(5, 7)], year: 2029)
    _ = bo.client.post_call(
      Server.worksheet.save(2029, bo.district_id, bo.fill_in([(2, 2)], year: 2029))
    )
    bo.hand_in([(1, 1)], year: 2029)
    _ = bo.client.send(Server.requests.list(2029))
    _ = bo.client.send(Server.requests.one(2029, ann.district_id))
  })
}

test "another district can't tell why a request was returned" {
  set_time_limit(5m)
  two_worlds.run(play, worlds => {
    Utility { officer, ann, bo } = small_utility()
    ann.hand_in([(4, 6)])
    bo.hand_in([(1, 1)])
    _ = worlds.secretly_either(
      owner: ann.client,
      outsiders: [bo.client],
      () => officer.post_call(
        Server.review.send_back(2028, ann.district_id, Seen.of(1), "Padded.")
      ),
      () => officer.post_call(
        Server.review.send_back(2028, ann.district_id, Seen.of(1), "A typo.")
      ),
    )
    return_to(officer, bo)
    bo.save(bo.fill_in([(2, 2)]))
    bo.hand_in([(1, 1)])
  })
}
