// The purchases that a preview names to keep old layers.
import json
import ../amounts { Metres }
import ../main { with_server }
import ./shop {
  add_fabric, close, figures, follow_rise, group, hire, in_june, layers_in, listed, old_wool,
  old_wool_in_three_layers, preview, receive, refusal, sell, sold, take_back, warnings,
}

with main

test "the preview names a purchase for each layer that's about to go, and not a centimetre more" {
  with_server(() => {
    (tweed, serge) = old_wool_in_three_layers()
    expect preview(1).json_at("purchases") == "[]"
    expect hire("ann").get("/pools/1/preview").status() == 403
    _ = (sell(tweed, "2026-03-01", "100"), sell(serge, "2026-03-01", "120"))
    seen = preview(1)
    expect layers_in(seen) == "1974=625.00"
    expect seen.json_at("purchases.0")
      == `{"keeps_year":1974,"fabric_id":1,"metres":75.00,`
        + `"price":40.0000,"cost":3000.00,"receive_by":"2026-12-31"}`
    expect seen.json_at("purchases.1.metres") == "155.00"

    in_serge = preview(1, buying: serge)
    expect in_serge.json_at("purchases.2.metres") == "280.00"
    expect in_serge.text_at("fingerprint") == seen.text_at("fingerprint")
    expect refusal(preview(1, buying: 9)) == "409 no_price"

    _ = receive(serge, "2026-12-31", "279.99", "33")
    expect layers_in(preview(1)) == "1974=1000.00 1990=1200.00 2020=699.72"
    _ = receive(serge, "2026-12-31", "0.01", "1", confirmed: true)
    expect layers_in(close(1, 2026)) == "1974=1000.00 1990=1200.00 2020=700.00"
  })
}

test "a fabric that's new this year keeps the layers too, at the price that's quoted" {
  with_server(() => {
    (tweed, _) = old_wool_in_three_layers()
    flannel = add_fabric("Flannel", 1)
    _ = (receive(flannel, "2026-02-01", "1", "10"), receive(flannel, "2026-02-01", "2", "15"))
    _ = sell(tweed, "2026-03-01", "200")

    seen = preview(1, buying: flannel)
    (metres, price) = (seen.json_at("purchases.2.metres"), seen.json_at("purchases.2.price"))
    expect (metres, price) == ("597.01", "13.3333")
    _ = receive(flannel, "2026-12-31", metres, price)
    expect preview(1).json_at("releases") == "[]"
  })
}

// Fabric 1 gives a rise of 1.1, and fabric 3 is new. Fabric 2 is unbought, and so cheap that its
// estimate is rounded a long way. Receiving it moves the rise, and so fabric 3's last price.
test "a purchase allows for the rise that its own receipt moves" {
  with_server(() => {
    (last_price, new_metres, metres, nearly, price, moved) = each(
      ("0.0015", "10", "735521.34", "735521.33", "0.0017", "1.1091"),
      ("0.0014", "10", "712350.72", "712350.71", "0.0015", "1.0926"),
      ("0.0014", "34.9", "0.01", "0", "0.0015", "1.0926"),
    )
    _ = old_wool([(1, 100, "40"), (2, 1_000_000, last_price)], fabrics: 4)
    _ = (follow_rise(1), receive(1, in_june, "1", "44"), sell(1, in_june, "1"))
    _ = (sell(2, in_june, "1000000"), receive(3, in_june, new_metres, "44"))
    seen = preview(1)
    expect listed(seen, "purchases", "fabric_id metres price") == ["2 {metres} {price}"]
    expect warnings().json_at("items.0.purchase") == seen.json_at("purchases.0")

    if nearly != "0" { expect receive(2, in_june, nearly, price).status() == 201 }
    expect preview(1).int_at("releases.size") == 1
    _ = receive(2, in_june, "0.01", price)
    expect figures(preview(1), "releases rise") == "[] {moved}"
  })
}

// As in "a purchase allows for the rise that its own receipt moves", with fabric 4 too. That came
// back with no opening stock, and is estimated as a new fabric is, but its last price is fixed.
test "a purchase is just enough beside cloth that came back, or of that cloth" {
  with_server(() => {
    (quality, last_price, to_buy) = each((some("Harris"), "0.0015", 4), (none, "40", 2))
    _ = old_wool([(1, 100, "40"), (2, 1_000_000, "0.0015")], fabrics: 4)
    _ = receive(4, in_june, "5", last_price)
    sale = sold(4, in_june, "5")
    _ = (close(1, 2026), follow_rise(1), group([2, 4], quality))

    day = "2027-01-04"
    _ = (receive(1, day, "1", "44"), sell(1, day, "1"), sell(2, day, "1000000"))
    _ = (receive(3, day, "10", "44"), take_back(sale, day, "5"))
    seen = preview(1)
    expect listed(seen, "fabrics", "fabric_id estimated")
      == ["1 false", "2 true", "3 true", "4 true"]
    expect listed(seen, "purchases", "fabric_id price") == ["{to_buy} 0.0017"]

    metres = json.decode<Metres>(seen.json_at("purchases.0.metres"))
    expect receive(to_buy, day, "{metres - 0.01}", "0.0017").status() == 201
    expect preview(1).int_at("releases.size") == 1
    _ = receive(to_buy, day, "0.01", "0.0017")
    expect figures(preview(1), "releases rise") == "[] 1.1091"
  })
}
