// What one tab keeps from visit to visit. See also two_tabs, full_storage and damaged_saves.
import test_tabs { open_tab }
import ./playing { lay, lever, open_muted, ride, stamps, track }
import ./sample_saves { entry, open_with_save, save_of }

with test_tabs

test "the track is still there after a reload, without what was taken up" {
  tab = open_tab("/")
  lay(tab, "REWARD DRIVER RELAY")
  tab.click("Take up")
  tab.reload()
  expect track(tab) == "WINTERWARDIVER"
}

test "clearing the browser's storage leaves the track on the screen" {
  tab = open_muted()
  lay(tab, "REWARD")
  tab.store(:local, "logbook", none)
  expect track(tab) == "WINTERWARD"
}

test "a save from the first version keeps its stamps through a ride that earns fewer" {
  winter = `[1,{"words":["REWARD"],"stamps":["arrived","express","all_aboard"]}]`
  goat = `[2,{"words":[],"stamps":["arrived"]}]`
  tab = open_with_save(`{"last_line":1,"entries":[` + "{winter},{goat}" + `]}`)
  lay(tab, "DRIFTING GNOCCHI")
  ride(tab)
  expect stamps(tab) == "Arrived, Express"
  tab.click("Start over")
  expect stamps(tab) == "Arrived, Express, All aboard"
  expect stamps(open_tab("/?line=2")) == "Arrived"
}

test "a save from before there were yards opens as it did" {
  tab = open_with_save(save_of([entry(1, words: "REWARD DRIVER", stamps: "arrived")]))
  expect track(tab) == "WINTERWARDIVER" and stamps(tab) == "Arrived" and lever(tab) == "no lever"
}

// A page from before yards keeps just these fields, and would erase a shunt that's in any other.
test "shunts are saved in the fields that the older page has" {
  tab = open_muted("/?line=1000")
  lay(tab, "+REPEATED DETERMINES -SENSIBLE")
  expect tab.stored(:local, "logbook")
    == `{"last_line":1000,"entries":[[1000,{"words":["+REPEATED","DETERMINES","-SENSIBLE"],"stamps":[]}]]}`
}

test "sound that's turned off stays off" {
  tab = open_tab("/")
  expect tab.attribute("Sound", "aria-pressed") == "true"
  tab.click("Sound")
  tab.reload()
  expect tab.attribute("Sound", "aria-pressed") == "false"
}
