<style>
  body { font: 16px/1.55 system-ui, sans-serif; color: #1c1c1c; max-width: 52em; margin: 2em auto; padding: 0 1em; }
  * { print-color-adjust: exact; }
  h1 { font-size: 1.4em; }
  h2 { font-size: 1.1em; margin-top: 1.4em; }
  header { border-bottom: 2px solid #1c1c1c; margin-bottom: 1em; }
  table { border-collapse: collapse; width: 100%; }
  th, td { text-align: left; vertical-align: top; padding: .3em .6em; border-bottom: 1px solid #ddd; }
  small, .was { color: #666; font-size: .85em; }
  del { color: #a11; text-decoration: line-through; }
  ins { color: #05602a; text-decoration: underline; }
  del + ins { margin-left: .2em; }
  del, ins { white-space: pre-wrap; }
  mark { background: #ffe97a; color: inherit; font-weight: 600; }
  .flag { font-size: .7em; vertical-align: super; margin-left: .2em; }
  .move { color: #1a4fa0; font-size: .85em; font-weight: 600; }
  :target { outline: 2px solid #1a4fa0; }

  main > div { margin: .7em 0; }
  main > .heading { font-size: 1.1em; font-weight: 700; margin-top: 1.4em; }
  main > .item, main > .row { margin: .25em 0; }
  main > .row { font-family: ui-monospace, monospace; }
  main .moved_away, main .moved_here { border-left: 3px solid #1a4fa0; padding-left: .6em; }
  .chart { width: auto; margin: .7em 0; }
  .chart th, .chart td { border: 1px solid #ddd; }
  .chart .wide { border: 0; padding: 0 .6em; }
  .chart .move { display: block; }
  #marked:checked ~ main .bar { display: none; }
  .indent { white-space: pre; }
  label { margin-right: 1.2em; }

  /* The three views. A version's view hides the notes and all that only the other version has. */
  #marked:checked ~ main .old-only { display: none; }
  #old:checked ~ main :is(ins, .note, .new-only, .inserted, .moved_here) { display: none; }
  #new:checked ~ main :is(del, .note, .old-only, .deleted, .moved_away) { display: none; }
  #marked:not(:checked) ~ main :is(del, ins) { color: inherit; text-decoration: none; margin: 0; }
  #marked:not(:checked) ~ main :is(div, tr) { border: 0; padding: 0; }
  /* Cells would split a word such as |52|54|, so a version's view has that row as a line. */
  #marked:not(:checked) ~ main .tight > * { display: inline; border: 0; padding: 0; }
  @media print { input, label { display: none; } }
</style>
