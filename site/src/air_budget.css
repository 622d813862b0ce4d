.subject-swimming { --subject: #6f9db5 }
.subject-none { --subject: #17405a }

.cylinder { display: flex; align-items: center }

/* This is the valve. */
.cylinder::after {
  content: "";
  width: 1.1rem;
  height: 1.3rem;
  border-radius: 0 4px 4px 0;
  background: linear-gradient(#e9f6fb, #7f9cab);
}

.contents {
  position: relative;
  display: flex;
  flex: 1;
  height: 3.6rem;
  overflow: hidden;
  border: 2px solid #c9d6dd;
  border-radius: 0.7rem 1.8rem 1.8rem 0.7rem;

  span { background: var(--subject); box-shadow: inset -1px 0 var(--panel) }

  &::after {
    content: "";
    position: absolute;
    inset: 0;
    background: linear-gradient(#ffffff10, #ffffff45 22%, transparent 45%, #00000040);
  }
}

.shares {
  display: grid;
  grid-template-columns: repeat(auto-fill, minmax(14rem, 1fr));
  gap: 0.3rem 1.5rem;

  div { display: flex; align-items: center; gap: 0.45rem }
  div::before { content: ""; flex: none; width: 0.75rem; height: 0.75rem; border-radius: 3px; background: var(--subject) }
  dt { flex: 1; overflow: hidden; color: inherit; font: inherit; text-overflow: ellipsis; white-space: nowrap }
  dd { font-weight: 600; white-space: nowrap }
}
