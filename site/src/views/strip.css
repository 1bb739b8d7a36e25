.strip {
  flex: 1;
  min-width: 0;
  height: 36px;
  overflow: auto hidden;
  border-radius: 6px;
  background: #0003;
  scrollbar-color: #fff6 transparent;
  scrollbar-width: thin;
}

.strip > div { display: flex; min-width: 100%; height: 100%; }

button {
  container-type: inline-size;
  position: relative;
  display: block;
  flex: 0 0 var(--pass-width);
  min-width: 0;
  min-height: 0;
  padding: 0 3px;
  border-radius: 0;
  box-shadow: inset -1px 0 #fff3;
  color: var(--ivory);
  line-height: 1.15;
  text-align: center;
  cursor: pointer;
}

span { display: block; font-size: clamp(10.5px, 7cqw, 13px); text-wrap: balance; }
.whole > button { flex-grow: 1; }
button.later { color: var(--soft); }
button:hover, button[aria-current="true"] { background: #fff2; }
button[aria-current="true"] b { color: var(--brass); }
button:focus-visible { outline-offset: -2px; }

/* The mark is faint where it crosses the words. */
i {
  position: absolute;
  inset-block: 0;
  width: 3px;
  background: linear-gradient(var(--brass) 25%, #e2b95b44 0 75%, var(--brass) 0);
}
