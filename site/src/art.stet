import ./rules/plan { Subject }

// A subject's picture. Its name is always beside it, so it needs no words of its own.
pub view Portrait(subject: Subject, ...img) {
  <img src="/art/{subject.name}.svg" alt="" draggable="false" .../>
}
