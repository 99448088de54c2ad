@import "stet/look";
@import "./styles/page.css";
@import "./styles/figures.css";
@import "./styles/dragging.css";
@import "./styles/sample.css";
@import "./styles/cooling.css";
@import "./styles/questions.css";
@import "./styles/worksheet.css";

@palette { color: #b4531a; gray: warm }

:root {
  --font-heading: "Iowan Old Style", Charter, Georgia, "Liberation Serif", serif;
  --desk: light-dark(#f6f1e9, #161311);
  --paper: light-dark(#fffdf9, #211d1a);
  --ink: light-dark(#2b2520, #f1e9df);
  --tie: light-dark(#17724a, #6fd39d);
  --alarm: light-dark(#c81e2b, #ff7b7b);

  /* Each phase keeps its color wherever it appears. */
  --liquid: light-dark(#f5a83a, #ff9c2a);
  --solid-a: light-dark(#2b87b8, #4aa8d8);
  --solid-b: light-dark(#b5478f, #d870b4);
  --compound: light-dark(#6a9a23, #93c44b);
}

.tone-liquid { --tone: var(--liquid); --tone-text: light-dark(#925600, #ffc670) }
.tone-a { --tone: var(--solid-a); --tone-text: light-dark(#14628c, #8fd0f2) }
.tone-b { --tone: var(--solid-b); --tone-text: light-dark(#932a70, #f2a5d8) }
.tone-compound { --tone: var(--compound); --tone-text: light-dark(#456b0c, #bbe283) }
