// Opens data that earlier builds saved.
import time
import server/scenarios { as_user, move_clock, start }
import ./main
import ./scenes { in_hours, Team }

with scenarios

// The last build before forecasts saved these files, with one settled lunch and one that was four
// days away. The rest are its planner's session, and the statement that it gave her.
const old_files = embed "../test/before-forecasts/"

const saved_at = "2027-01-07T16:41:39Z"
const old_token = "s_cf5f5ce6e7509247754358efdc867a0b"
const old_wedding = "/weddings/06647d83347e2823e29d8962254e089e"

const old_statement =
  `{"bills":[{"function":"06647d833489e01205bac2b1a9f48aee","name":"Engagement lunch",`
    + `"contract":"06647d83348210a684f575878b05d5f6","menus":[{"menu":"veg","guaranteed":10,`
    + `"eaten":6,"forfeited":4,"moved_out":0,"moved_in":0,"extra":0,"price":1000.00,`
    + `"due":10000.00},{"menu":"jain","guaranteed":2,"eaten":1,"forfeited":1,"moved_out":0,`
    + `"moved_in":0,"extra":0,"price":1200.00,"due":2400.00}],"moves":[],"due":12400.00}],`
    + `"due":12400.00,"unsettled":["06647d83348dc87c51d4cbcd85b8e24b"]}`

fn with_old_wedding(scene: fn(Team)) {
  named = old_files.map(((name, bytes)) => ("data/{name}", bytes))
  files = named.map(((path, bytes)) => (path[..], bytes))
  scenarios.run(main.main, autostart: false, files: files, scene: () => {
    move_clock((time.parse(saved_at) else panic("it's a time")) - in_hours(0))
    start([])
    planner = as_user("meera").with_header("authorization", "Bearer {old_token}")
    scene(Team { path: old_wedding, planner, coordinator: planner, door: planner })
  })
}

test "a wedding that was saved before forecasts keeps its bill, and can be given an outlook" {
  with_old_wedding(team => {
    statement = team.planner.get("{old_wedding}/statement")
    expect statement.body == old_statement
    expect team.forecasts() == ["list 100: 10 and 2"]

    later = "{old_wedding}/functions/{statement.text_at("unsettled.0")}"
    expect team.set_outlook(later, `{"kind":"lunch","estimate":75}`).status() == 200
    expect team.forecasts() == ["estimate 75: 8 and 2"]

    move_clock(100h)
    expect team.settle(later).json_at("attendance") == `{"listed":10,"came":0,"ran_out":false}`
  })
}

test "a function that an earlier build saved can be given new times" {
  with_old_wedding(team => {
    statement = team.planner.get("{old_wedding}/statement")
    later = "{old_wedding}/functions/{statement.text_at("unsettled.0")}"
    starts = in_hours(2)
    expect team.set_times(later, starts).status() == 200
    expect team.planner.get("{later}/recommendations").text_at("next_deadline") == "{starts}"
    expect team.planner.get("{old_wedding}/statement").body == old_statement

    move_clock(5h)
    expect team.settle(later).status() == 200
  })
}
