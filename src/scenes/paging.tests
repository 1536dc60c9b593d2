// What every list has in common.
import server/scenarios
import ./scenes { declare_for, enroll, set_up_office, with_server }

with scenarios

test "each list takes a limit of 1 to 200" {
  with_server(() => {
    office = set_up_office("ann")
    emergency_id = declare_for(office.admin, "kernel").text_at("id")
    for (client, path) in [
      (office.owner, "/laptops"),
      (office.admin, "/admin/laptops"),
      (office.admin, "/admin/overdue"),
      (office.admin, "/admin/employees"),
      (office.admin, "/admin/emergencies"),
      (office.admin, "/admin/emergencies/{emergency_id}/laptops"),
    ] {
      for (limit, status) in [(0, 400), (1, 200), (200, 200), (201, 400)] {
        expect client.get("{path}?limit={limit}").status() == status
      }
    }
  })
}

test "a page has 50 items if no limit is given" {
  with_server(() => {
    office = set_up_office("ann")
    for i in 0..50 { _ = enroll(office.admin, "spare {i}", office.owner_id) }
    first = office.owner.get("/laptops")
    expect first.int_at("items.size") == 50
    rest = office.owner.get("/laptops?from={first.text_at("next")}")
    expect rest.int_at("items.size") == 1 and rest.json_at("next") == "null"
  })
}
