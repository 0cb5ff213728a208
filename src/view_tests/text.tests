// Windows-1252 and Greek letters, in titles and in searches.
import system { FakeDisk }
import ./desk { Desk, table_on }

with Fs, Disk, FileInfo, FileControl = FakeDisk.new()

test "a title in Windows-1252 shows with its quotes and its dash" {
  // Each character here stands for the byte with its number.
  written = "@article\{a, title = \{The bee\u{92}s \u{93}map\u{94} \u{96} a test by M\u{fc}ller}}"
  var desk = Desk(bibliography: written.char_list().map(char => u8(Int(char))))
  expect desk.press("").contains("The bee’s “map” – a test by Müller")
}

const greek_lab = [
  `@article{p, author = {Bo Gray}, year = 2018, title = {$\alpha$-synuclein in bees},`,
  `  doi = {10.1101/123456}}`,
  `@article{j, author = {Bo Gray}, year = 2019, title = {Alpha-synuclein in bees}}`,
  `@article{k, author = {Kim}, title = {NF-κB and $\epsilon$-toxin}, cites = {p, j}}`,
].join("\n")

test "a preprint folds into the article that spells out its Greek letter" {
  var desk = Desk(bibliography: greek_lab)
  expect desk.press("").contains("Papers (2)")
  expect table_on(desk.press("/toxin\r\r")) == ["Gray 2019 (1)"]
}

test "a Greek letter is found by its name or as a letter, and is shown as the letter" {
  var desk = Desk(bibliography: greek_lab)
  for query in ["alpha", "α"] {
    expect table_on(desk.press("/{query}\r")) == ["Gray 2019 (1)"]
  }

  for query in ["nf-kappab", "epsilon", "ε"] {
    screen = desk.press("/{query}\r")
    expect table_on(screen) == ["Kim (0)"] and screen.contains("NF-κB and ε-toxin")
  }
}
