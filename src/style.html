<style>
  body { margin: 0; font: 16px/1.5 system-ui, sans-serif; color: #1c2530; background: #f6f7f9; }
  main { max-width: 72rem; margin: 0 auto; padding: 0 1rem 3rem; }
  a { color: #14549c; }
  nav { display: flex; flex-wrap: wrap; gap: 1.25rem; align-items: center; padding: .6rem 1rem; background: #1c2530; }
  nav a { color: #fff; }
  nav form { margin-left: auto; }
  main form { display: flex; flex-wrap: wrap; gap: .75rem; align-items: end; margin: 1rem 0; }
  label { display: grid; font-size: .875rem; }
  input, select, button { font: inherit; font-size: 1rem; padding: .3rem .6rem; }
  label.wide { flex-basis: 100%; }
  textarea, pre { font: 1rem/1.5 ui-monospace, monospace; padding: .3rem .6rem; overflow-x: auto; }
  button { cursor: pointer; }
  dl { display: grid; grid-template-columns: max-content 1fr; gap: .25rem 1.5rem; }
  dt { color: #55606c; }
  dd { grid-column: 2; margin: 0; overflow-wrap: anywhere; }
  .listing { width: 100%; border-collapse: collapse; background: #fff; }
  .listing th, .listing td { padding: .4rem .75rem; border-bottom: 1px solid #dde1e6; text-align: left; }
  .listing form { margin: 0; }
  .warning { padding: .6rem 1rem; border-left: 4px solid #b3261e; background: #fdecea; }
  #live { overflow-x: auto; }
  .panel { border-spacing: 4px; padding: .5rem; border-radius: 6px; background: #2b333d; }
  .panel th { font-size: .7rem; font-weight: normal; color: #b9c2cc; }
  .panel td { padding: 0; }
  .panel a { display: block; min-width: 2.3rem; border-radius: 3px; font-size: .8rem; line-height: 2.1rem; text-align: center; text-decoration: none; }
  .panel a:hover, .panel a:focus { outline: 2px solid #fff; }
  .legend span { margin-right: .5rem; padding: .15rem .6rem; border: 1px solid #8a949f; border-radius: 3px; white-space: nowrap; }
  .free { color: #1c2530; background: #eef1f4; }
  .cabled { color: #fff; background: #1f6fc5; }
  .claimed { color: #1c2530; background: repeating-linear-gradient(45deg, #ffc94d 0 5px, #f0a800 5px 10px); }
</style>
