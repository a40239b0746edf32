import keys
import server/scenarios
import ./shop { admin, order, planned, test_keys, with_server }

with scenarios, Keys, keys.KeyChecks = test_keys()

test "a design's orders make one run, and the oldest order's run comes first" {
  with_server(() => {
    (fox, owl) = shop.two_designs()
    (medium, large) = (shop.add_blank("M", 20), shop.add_blank("L", 20))
    expect planned() == []

    _ = order(owl, medium, 1)
    _ = order(fox, medium, 2)
    _ = order(owl, large, 3)
    _ = order(owl, medium, 4)
    expect planned() == ["Owl: 5 M, 3 L", "Fox: 2 M"]
    expect admin().get("/plan").int_at("shortages.size") == 0
  })
}

test "scarce blanks go to the oldest orders, even from the reserve, and the rest is a shortage" {
  with_server(() => {
    ((fox, owl), medium) = (shop.two_designs(), shop.add_blank("M", 2, reserve: 2))
    _ = order(fox, medium, 2)
    _ = order(owl, medium, 3)
    _ = order(fox, medium, 4)
    expect planned() == ["Fox: 2 M"]
    expect admin().get("/plan").int_at("shortages.0.missing") == 7

    _ = shop.adjust(medium, 2)
    expect planned() == ["Fox: 2 M", "Owl: 2 M"]
    _ = shop.adjust(medium, 2)
    expect planned() == ["Fox: 3 M", "Owl: 3 M"]
  })
}
