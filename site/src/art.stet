import ./rules/plan { Subject }

// A subject's picture. Its name is always beside it, so it needs no words of its own.
pub view Portrait(subject: Subject, ...img) {
  <img src="/art/{subject.name}.svg" alt="" draggable="false" .../>
}

// Laid over a portrait, this takes a press on the subject, and lets one on the clear parts through.
pub view Outline(subject: Subject) {
  <span class="outline-{subject.name}"></span>
}
