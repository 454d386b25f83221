// Each test plays a scene twice, changing only a secret. It fails if any route, including one
// that's added later, then sends an outsider something different.
import server/scenarios { anonymous }
import server/two_worlds
import ./account { joined }
import ./main { play }
import ./utility { small_utility, Utility }
import ./worksheet

with scenarios

test "until Bo hands in, he can't tell whether Ann has" {
  set_time_limit(5m)
  two_worlds.run(play, worlds => {
    Utility { ann, bo, .. } = small_utility()
    bo.save(bo.fill_in([(1, 1)]))
    handing_in =
      Server.worksheet.hand_in(2028, ann.district_id, ann.fill_in([(4, 6)], note: "harbor"))
    _ = worlds.secretly(
      owner: ann.client,
      outsiders: [bo.client, joined("mal"), anonymous()],
      () => ann.client.post_call(handing_in),
    )
  })
}

test "nobody outside a district can tell what's in its draft" {
  set_time_limit(5m)
  two_worlds.run(play, worlds => {
    Utility { officer, ann, bo } = small_utility()
    bo.hand_in([(1, 1)])
    saving = Server.worksheet.save(2028, ann.district_id, ann.fill_in([(4, 6)], note: "harbor"))
    _ = worlds.secretly(
      owner: ann.client,
      outsiders: [officer, bo.client],
      () => ann.client.post_call(saving),
    )
  })
}
