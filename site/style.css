@import "stet/look";

@palette { color: #1f6785; gray: warm }

:root {
  --font-heading: "Iowan Old Style", Charter, Georgia, "Liberation Serif", serif;
  --background: light-dark(#fffcf5, #191715);
  --stage: light-dark(#f5eedf, #23201c);
  --rule: light-dark(#dcd1ba, #453f36);
  --corn: #ffc531;
  --kraft: #d9a866;
  --turned: #7fb0b5;
  --loss: light-dark(#b93015, #ff8f75);
  --gain: light-dark(#1f6b3f, #7fd39d);
}

main { display: grid; grid-template-columns: minmax(0, 5fr) minmax(0, 8fr); }

/* Each chapter is a window tall, so that its changing words don't move the chapters around it. */
article > section {
  min-height: 100svh;
  padding: 13vh clamp(1.25rem, 3.6vw, 5rem) 3rem;
  max-width: 42rem;
  margin-inline: auto;
}

h1 { font-size: clamp(2.1rem, 4.7vw, 4.8rem); line-height: 0.98; margin-bottom: 1.4rem; }
h1 em { display: block; color: var(--loss); }
h2 { font-family: var(--font-heading); font-size: clamp(1.5rem, 2.5vw, 2.4rem); line-height: 1.1; margin-bottom: 1.1rem; }

section > p { font: clamp(1.05rem, 1.4vw, 1.3rem) / 1.5 var(--font-heading); margin-bottom: 0.9em; }
section > p.lead { font-size: clamp(1.15rem, 1.75vw, 1.6rem); line-height: 1.3; }

/* Bold figures in the story are the ones that follow the reader's carton. */
section > p b { color: var(--primary-text); white-space: nowrap; }

/* On a narrow, upright screen the stage goes on top, and the story scrolls under it. */
@media (width < 56rem) and (orientation: portrait) {
  :root { --stage-height: 60svh; }
  main { display: flex; flex-direction: column-reverse; }
  article > section { min-height: 70svh; padding-top: 1.1rem; }
  article, article * { scroll-margin-top: var(--stage-height); }
  h1, h2 { margin-bottom: 0.6rem; }
}

/* The verdict's third line mustn't come out of the picture, which is small already. */
@media (width < 28rem) and (orientation: portrait) { :root { --stage-height: calc(60svh + 0.8rem); } }
