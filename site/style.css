@import "stet/look";

@palette { color: #1aa7c9 }

:root {
  --radius: 10px;
  --deep: #04141f;
  --panel: #0a2231;
  --edge: #1a3b4f;
  --faint: #9dbccb;
  --gas: #5fd8f5;
  --reserve: #ffc94d;
  --buddy-gas: #e56bff;
  --buddy-reserve: #f4f7ff;
  --alarm: #ff6b6b;
  --alarm-text: #ffa3a3;
  --fine: #6fe3b4;
}

html { background: var(--deep) }

h1, h2, h3, p, dl, dd { margin: 0 }

/* The look's grays become the colors of deep water. The whole page is dark, even on paper. */
:root, .dark {
  --background: light-dark(#fff, #04141f);
  --card: light-dark(#fff, #0a2231);
  --popover: light-dark(#fff, #0f2d40);
  --muted: light-dark(#f3f7f9, #123247);
  --secondary: light-dark(#f3f7f9, #123247);
  --accent: light-dark(#f3f7f9, #123247);
  --border: light-dark(#dde6ea, #1a3b4f);
  --muted-foreground: light-dark(#47606c, #9dbccb);
  color-scheme: dark;
  print-color-adjust: exact;
}

body {
  min-height: 100dvh;
  background: radial-gradient(90rem 30rem at 50% -8rem, #0c3f58, transparent) no-repeat var(--deep);
  font-variant-numeric: tabular-nums;
}

/* Each kind of subject has a color, which follows it around the page. */
.subject-seahorse { --subject: #ffb43b }
.subject-wreck { --subject: #e09470 }
.subject-octopus { --subject: #ff9fb0 }
.subject-nudibranch { --subject: #c4a0ff }
.subject-manta { --subject: #8fb8ff }
.subject-turtle { --subject: #8fdc9f }
.subject-clownfish { --subject: #ff9550 }
.subject-jellyfish { --subject: #f5a9ec }

.panel {
  min-width: 0;
  border: 1px solid var(--edge);
  border-radius: 14px;
  background: var(--panel);
}

.lesson {
  display: grid;
  align-content: start;
  gap: 0.8rem;
  padding: 1rem;
  overflow-wrap: anywhere;

  p { color: var(--faint) }
}

/* "Print slate" leaves out all that isn't the slate, in it or around it. */
@media print {
  html:has(.prints-alone) {
    color-scheme: light;

    &, body, .page { min-height: 0; padding: 0; background: #fff }
    main { display: block }
    body :not(.prints-alone, .prints-alone *, :has(.prints-alone)) { display: none }
  }
}
