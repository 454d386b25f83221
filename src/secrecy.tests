// Each test plays a scene twice, changing only a secret. It fails if any route, including one
// that's added later, then sends an outsider something different.
import calls { Seen }
import server/scenarios { anonymous }
import server/two_worlds
import ./account { joined }
import ./main { play }
import ./review { return_to }
import ./utility { small_utility, Utility }
import ./worksheet

with scenarios

test "until Bo hands in, he can't tell whether Ann has" {
  set_time_limit(5m)
  two_worlds.run(play, worlds => {
    Utility { ann, bo, .. } = small_utility()
    bo.save(bo.fill_in([(1, 1)]))
    handing_in =
      Server.worksheet.hand_in(2028, ann.district_id, ann.fill_in([(4, 6)], note: "harbor"))
    _ = worlds.secretly(
      owner: ann.client,
      outsiders: [bo.client, joined("mal"), anonymous()],
      () => ann.client.post_call(handing_in),
    )
  })
}

test "nobody outside a district can tell what's in its draft" {
  set_time_limit(5m)
  two_worlds.run(play, worlds => {
    Utility { officer, ann, bo } = small_utility()
    bo.hand_in([(1, 1)])
    saving = Server.worksheet.save(2028, ann.district_id, ann.fill_in([(4, 6)], note: "harbor"))
    _ = worlds.secretly(
      owner: ann.client,
      outsiders: [officer, bo.client],
      () => ann.client.post_call(saving),
    )
  })
}

test "once Bo's request is returned, he can't tell what Ann hands in" {
  set_time_limit(5m)
  two_worlds.run(play, worlds => {
    Utility { officer, ann, bo } = small_utility()
    bo.hand_in([(1, 1)])
    return_to(officer, bo)
    handing_in = Server.worksheet.hand_in(2028, ann.district_id, ann.fill_in([(4, 6)]))
    _ = worlds.secretly(
      owner: ann.client,
      outsiders: [bo.client],
      () => ann.client.post_call(handing_in),
    )
  })
}

test "another district can't tell why a request was returned" {
  set_time_limit(5m)
  two_worlds.run(play, worlds => {
    Utility { officer, ann, bo } = small_utility()
    ann.hand_in([(4, 6)])
    bo.hand_in([(1, 1)])
    _ = worlds.secretly_either(
      owner: ann.client,
      outsiders: [bo.client],
      () => officer.post_call(
        Server.review.send_back(2028, ann.district_id, Seen.of(1), "Padded.")
      ),
      () => officer.post_call(
        Server.review.send_back(2028, ann.district_id, Seen.of(1), "A typo.")
      ),
    )
  })
}
