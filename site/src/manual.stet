// The parts of a workshop manual's page.
import locale
import time

// The date where the reader is, as it was when the page loaded.
pub var today = locale.local_date(Clock.now()) else time.date(Clock.now())

// A screen's heading. `children` are its buttons.
pub view Chapter(number: Int, title: Str, lead: Str, children: view()) {
  <PageHead kind="Chapter" mark="{number}" title={title} lead={lead}>children()</PageHead>
}

pub view Appendix(letter: Str, title: Str, lead: Str) {
  <PageHead kind="Appendix" mark={letter} title={title} lead={lead}/>
}

view PageHead(kind: Str, mark: Str, title: Str, lead: Str, children: view()) {
  <title>"{title} · Record book"</title>
  <header class="chapter">
    <div class="chapter-tab" aria-hidden="true"><small>{kind}</small>{mark}</div>
    <hgroup><h1>{title}</h1><p>{lead}</p></hgroup>
    <div class="row">children()</div>
  </header>
}

pub view Heading(number: Int, title: Str) {
  <h2 class="numbered"><span aria-hidden="true">"{number}"</span>{title}</h2>
}

pub view Figure(number: Str, caption: Str, children: view()) {
  <figure class="plate">
    children()
    <figcaption><b>"Fig. {number}"</b>" {caption}"</figcaption>
  </figure>
}

pub table Severity | word: Str {
  note             | "Note"
  caution          | "Caution"
  warning          | "Warning"
}

pub view Notice(severity: Severity, children: view()) {
  <aside class="notice is-{severity.name}"><b>{severity.word}</b><div>children()</div></aside>
}

// As in "10 May 2025". The month is in words, so that nobody swaps it with the day.
pub fn date_text(date: time.Date) -> Text {
  "{date.day} {time.month_names[date.month - 1].first_bytes(3)} {date.year}"
}

pub fn moment_text(at: Moment) -> Text { date_text(locale.local_date(at) else time.date(at)) }
