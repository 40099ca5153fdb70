.written { grid-area: notes; outline: none; }

header { display: flex; align-items: center; gap: 0 0.8rem; }
h2 { margin: 0; font-size: 1.2rem; font-weight: 400; white-space: nowrap; }
.buttons { display: flex; }

.summary {
  position: relative;
  flex: 1;
  min-width: 0;
  margin: 0;
  color: var(--muted-foreground);
  font-size: 0.82rem;
  line-height: 1.2;
  white-space: nowrap;
}

/* The count keeps to one line, and the notice over it takes no room, so that the field above
   doesn't change size while it's being played. */
.count { display: block; overflow: hidden; text-overflow: ellipsis; }
.full { position: absolute; bottom: 100%; color: var(--hold); }

.paper { position: relative; }

ol {
  position: relative;
  display: flex;
  height: calc(104px + 2.2rem);
  overflow: auto hidden;
  margin: 0 0 0 40px;
  padding: 0;
  list-style: none;
  scrollbar-width: thin;
}

li { flex: none; margin: 0; color: var(--hand); text-align: center; }
li small { display: block; color: var(--muted-foreground); font-size: 0.68rem; line-height: 1.2; }
li b { display: block; margin-top: -4px; font-size: 0.78rem; font-weight: 500; line-height: 1.2; }
li.current { color: var(--hold); }

@media (max-width: 52rem) {
  header { flex-wrap: wrap; }
  .buttons { flex-wrap: wrap; justify-content: space-between; width: 100%; }

  /* Here the field's size doesn't depend on what's below it. */
  .full { position: static; display: block; white-space: normal; }
}
