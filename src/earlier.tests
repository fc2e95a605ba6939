import calls { Edit }
import test_tabs { css }
import server/scenarios { kill, start, wait }
import ./account { signed_in }
import ./loads { confirm_held }
import ./main { test_settings }
import ./pot { Details }
import ./pots { seen_pot, sized }
import ./ranges { load_in }

// The release before kinds wrote these files in a scene, so they can't be made again from this
// code. The admin has fired Cup at 1000 °C, is loading Vase and Mug at 1220, and has Jug at 1060
// and Dish at 1061 waiting.
const first_log: [u8] = embed "earlier_data/state.0"
const second_log: [u8] = embed "earlier_data/state.1"

test "data from before kinds opens as bisque at 1000 °C, and as glaze otherwise"
    with scenarios, test_tabs {
  files = [("data/state.0", first_log), ("data/state.1", second_log)]
  scenarios.run(main.main, settings: test_settings(), files: files, () => {
    wait(48h)  // Every scene uses the same idempotency keys, so the saved ones have to expire.
    admin = signed_in("admin")
    tab = admin.open_tab("/firings/1")
    expect load_in(tab, "main") == "Bisque at 1000 °C | #1 Cup"
    expect tab.texts(css(".sheet .firing")) == ["Bisque, 1000 °C"]
    tab.visit("/kiln")
    expect load_in(tab, ".being-loaded") == "Glaze at 1220 °C | #2 Vase | #3 Mug"
    expect load_in(tab, ".next-load") == "Glaze at 1060 °C | #4 Jug"

    confirm_held(admin)
    dish = seen_pot(admin, 5).value.details
    expect dish == sized("Dish", 10, 100, 1061, :glaze)
    _ = admin.send(Server.pots.update(5, Edit.of(dish, Details { ..dish, lowest: 1050 })))

    // Only the old rows are guessed at.
    tile = admin.send(Server.pots.add(sized("Tile", 10, 100, 1000, :glaze)))
    kill()
    start([])
    tab.reload()
    expect load_in(tab, ".in-kiln") == "Glaze at 1220 °C | #2 Vase | #3 Mug"
    expect load_in(tab, ".next-load") == "Glaze at 1060 °C | #4 Jug | #5 Dish"
    expect seen_pot(admin, tile).value.details.kind is :glaze
  })
}
