// Steps that the page tests share.
import test_tabs { BrowserTab, css, open_tab, wait }
import ../rules/layout { wheel_name }

// Opens the blank sheet of a new tram, number 7.
pub fn open_new_tram(length: Str = "1 bogie, 4 wheels") -> BrowserTab {
  tab = open_tab("/")
  tab.click("Add a tram")
  tab.type("Fleet number", "7")
  tab.type("Bogies (wheel assemblies)", length)
  tab.click("Add and inspect")
  tab
}

pub fn enter(tab: BrowserTab, box: Str, text: Str) {
  tab.type(box, text)
  tab.press("enter")
}

// Enters sound wheels of these diameters, from the front.
pub fn measure(tab: BrowserTab, diameters: [Text]) {
  for wheel, diameter in diameters {
    enter(tab, "{wheel_name(wheel)} diameter", diameter)
    enter(tab, "{wheel_name(wheel)} flange", "20")
    enter(tab, "{wheel_name(wheel)} flat", "0")
  }
}

pub fn sign(tab: BrowserTab, button: Str) {
  tab.click("Plan")
  tab.type("Fitter's name", "Ana")
  tab.click(button)
}

// Signs a sheet that has been reopened.
pub fn correct(tab: BrowserTab, button: Str, reason: Str = "A slip") {
  tab.click("Plan")
  tab.type("Reason for the correction", reason)
  sign(tab, button)
}

// Picks an item from the tram's menu, and answers its question.
pub fn choose(tab: BrowserTab, item: Str, answer: Str) {
  for target in ["More", item, answer] { tab.click(target) }
}

// A shorter length is then asked about.
pub fn choose_length(tab: BrowserTab, bogies: Int, button: Str = "Change") {
  for target in ["More", "Change the length"] { tab.click(target) }
  tab.type("Bogies (wheel assemblies)", "{bogies.with_noun("bogie")}, {bogies * 4} wheels")
  tab.click(button)
}

pub fn take_off_to(tab: BrowserTab, bogies: Int) {
  choose_length(tab, bogies)
  tab.click("Take off")
}

// The clock starts on March 1st. The tab is away meanwhile, or its timers would run all that time.
pub fn come_back(tab: BrowserTab, days: Int) -> BrowserTab {
  tab.close()
  wait(24h * days)
  open_tab("/trams/7")
}

// Picks a file to restore.
pub fn offer(tab: BrowserTab, bytes: [u8]) {
  tab.add_file("backup.json", "application/json", bytes)
  tab.type(css("input[type=file]"), "backup.json")
}

// Enters a reading, and says whether it's then questioned.
pub fn is_questioned(tab: BrowserTab, box: Str, text: Str) -> Bool {
  enter(tab, box, text)
  tab.is_visible("I measured it again: {box}")
}

// Every wheel's target in the plan that's shown.
pub fn targets(tab: BrowserTab) -> Text { tab.texts(css(".target")).join(" ") }

// Each axle's mark on the first card, from the front.
pub fn axles_drawn(tab: BrowserTab) -> List<Text> {
  axles = ".fleet li:first-child .tram > .axle"
  count = tab.count(css(axles))
  List.filled_by(
    count,
    axle => tab.attribute(css("{axles}:nth-last-of-type({count - axle})"), "data-mark") else "",
  )
}
