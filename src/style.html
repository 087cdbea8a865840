<style>
  body { font: 16px/1.5 system-ui, sans-serif; margin: 2rem; }
  label { display: inline-block; margin: 0 1rem 1rem 0; vertical-align: top; }
  select, input, button { display: block; min-width: 10rem; font: inherit; }
  table { border-collapse: collapse; font-variant-numeric: tabular-nums; }
  th, td { padding: .3rem .8rem; border-bottom: 1px solid #ccc; text-align: left; }
  .pass { color: #05662b; }
  .warn { color: #8a4b00; }
  .fail { color: #b00020; font-weight: bold; }
</style>
