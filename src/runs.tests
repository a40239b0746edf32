import keys
import tasks
import server/scenarios
import ./shop { admin, order, sheet, test_keys, with_server }

with scenarios, Keys, keys.KeyChecks = test_keys()

test "a run's sheet follows the orders until it's finished" {
  with_server(() => {
    ((fox, owl), medium) = (shop.two_designs(), shop.add_blank("M", 20))
    expect shop.conflict(shop.try_start(fox)) == "nothing_to_print"
    expect shop.try_start(99).status() == 404

    _ = order(owl, medium, 1)
    _ = order(fox, medium, 2)
    run = shop.start_run(fox)
    expect sheet(run) == "2 M"
    _ = order(fox, medium, 1)
    expect sheet(run) == "3 M"
    expect admin().get("/plan").int_at("runs.0.run_id") == run

    expect shop.finish_run(run).status() == 200
    expect shop.conflict(shop.finish_run(run)) == "run_finished"
    expect sheet(run) == ""

    next = shop.start_run(fox)
    expect sheet(next) == "3 M"
    expect shop.listed_ids(admin().get("/runs?open=true")) == [next]
  })
}

test "when two operators start the same design at once, there's one run" {
  with_server(() => {
    (fox, _) = shop.two_designs()
    _ = order(fox, shop.add_blank("M", 20), 2)
    statuses = tasks.map_index(2, _ => shop.try_start(fox).status())
    expect statuses.sorted() == [201, 409]
  })
}
