// A sheet of the company's letterhead, and the paragraphs that go on it.
import icons { Icon }
import ../rules/company

pub view Paper(children: view(), ...article) {
  <article class="paper" ...>
    <p class="letterhead"><Icon name={icons.flower_2}/>{company.name}</p>
    children()
  </article>
}

pub view Paragraph(heading: Str, children: view()) {
  <div class="clause">
    <strong>{heading}</strong>
    <p>children()</p>
  </div>
}
