<style>
  @page { margin: 0.7in; }
  body { font: 10.5pt/1.35 system-ui, sans-serif; color: #000; max-width: 7in; margin: 1em auto; }
  h1 { font-size: 17pt; margin: 0; }
  h2 { font-size: 12pt; margin: 1.3em 0 0.3em; break-after: avoid; }
  h1, td, dd { overflow-wrap: anywhere; }
  dl { display: grid; grid-template-columns: max-content 1fr; gap: 0.1em 1.5em; break-inside: avoid; }
  dd { margin: 0; }
  .result { border: 2px solid; padding: 0.6em 0.9em; font-size: 13pt; }
  .result dd { font-weight: bold; }
  table { width: 100%; border-collapse: collapse; font-variant-numeric: tabular-nums; }
  tr { break-inside: avoid; }
  th, td { padding: 0.15em 0.5em; border-bottom: 1px solid #bbb; text-align: left; }
  thead th { border-bottom: 1px solid; }
  .total td { border-top: 1px solid; font-weight: bold; }
  .number { text-align: right; white-space: nowrap; }
  .note { font-size: 9pt; }
</style>
