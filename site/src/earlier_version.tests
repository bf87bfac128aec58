// What an earlier version of the page stored, and the file that it made of it.
import codec
import json
import sha256
import test_tabs { css, wait }
import ./helpers { open_at, saw_and_settings, take_list }
import ./speaker { Audio }
import ./rules/library

with test_tabs, Audio = helpers.Muted {}

const stored_bends = `{"bends":[[["carpenter",1],{"dip":300,"curl":800}]]}`

// A strike, a press of pad 1, a change to the Tenon and a bowed tremble.
const stored_take = `{"name":"Take 1","rank":1803891604200,"performance":{"start":{`
  + `"saw":"carpenter","aim":{"dip":200,"curl":700},"hand":{"dip":200,"curl":700},`
  + `"bend":{"dip":200,"curl":700},"bow":{"place":336.3218525617051,"speed":0,"is_drawn":false},`
  + `"level":0,"seconds_alive":0,"seconds_trembling":0},"moves":[`
  + `30000000,30000000,30000000,0,30000000,30000000,30000000,20031600000,40031600000,60031600000,`
  + `60030000000,60030000000,60030000000,60024200800,60030000000,60030000000,60030000000,`
  + `80031600000,100031600000,120031600000,120030000000,120030000000,120030000000,120010000002,`
  + `120030000000,120030000000,120030000000,120030000002,120030000002,120030000002,120030000003,`
  + `120030000003,120030000003,140031600003,160031600003,180031600003,200031600003,220031600003,`
  + `220030000003,220030000003,220030000003,220030000001,220030000001,220030000001,220030000000,`
  + `220030000000,220030000000],"length_ms":2200}}`

const its_file_hash = "98d014fc7778c2587d7f293e260e88091d171f0fbc7db2f088b2c528d00d1569"

test "an earlier version's pad and take still open, and the take gives the very same file" {
  set_time_limit(120s)
  tab = open_at(10)
  tab.store(:unsent, "bends", stored_bends)
  tab.store_file("takes/old", stored_take.bytes)
  tab.reload()
  expect tab.count(css(".warning")) == 0 and tab.is_visible("Pad 1: G♯5 −14")
  expect take_list(tab) == "Take 1 | 0:02"
  tab.click("Hear Take 1")
  wait(3s)
  expect tab.is_visible("Hear Take 1") and saw_and_settings(tab) == "Tenon | 30.0° | 80.0%"
  tab.click("Download Take 1")
  wait(500ms)
  [file] = tab.downloads() else panic("there isn't one file")
  expect codec.hex(sha256.sha256(file.body)) == its_file_hash
}

test "a take is stored in the form that an earlier version reads" {
  expect json.encode(json.decode<library.Take>(stored_take)) == stored_take
}
