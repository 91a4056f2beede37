<!doctype html>
<html lang="en">
<meta charset="utf-8">
<title>Computed amendment 7002: N4821K</title>
<style>
  @page { margin: 0.7in; }
  body { font: 10.5pt/1.35 system-ui, sans-serif; color: #000; max-width: 7in; margin: 1em auto; }
  h1 { font-size: 17pt; margin: 0; }
  h2 { font-size: 12pt; margin: 1.3em 0 0.3em; break-after: avoid; }
  h1, td, dd { overflow-wrap: anywhere; }
  dl { display: grid; grid-template-columns: max-content 1fr; gap: 0.1em 1.5em; break-inside: avoid; }
  dd { margin: 0; }
  .result { border: 2px solid; padding: 0.6em 0.9em; font-size: 13pt; }
  .result dd { font-weight: bold; }
  table { width: 100%; border-collapse: collapse; font-variant-numeric: tabular-nums; }
  tr { break-inside: avoid; }
  th, td { padding: 0.15em 0.5em; border-bottom: 1px solid #bbb; text-align: left; }
  thead th { border-bottom: 1px solid; }
  .total td { border-top: 1px solid; font-weight: bold; }
  .number { text-align: right; white-space: nowrap; }
  .note { font-size: 9pt; }
</style>

<h1>Computed amendment 7002: N4821K</h1>
<dl class="result">
  <dt>Empty weight</dt><dd>2,395.5 lb</dd>
  <dt>Centre of gravity arm</dt><dd>45.57 in</dd>
</dl>
<dl>
  <dt>Mechanic</dt><dd>ann, opened 2027-01-05 (UTC)</dd>
  <dt>Signed by inspector</dt><dd>ida, 2027-01-07 (UTC)</dd>
</dl>
<p>This is a computed amendment of report 7001, signed 2027-01-04 (UTC). The aircraft wasn't weighed again.</p>
<h2>Weight and balance</h2>
<table><thead><tr><th>Item</th><th class='number'>Weight (lb)</th><th class='number'>Arm (in)</th><th class='number'>Moment (lb·in)</th></tr></thead><tr class=''><td>Base (report 7001)</td><td class='number'>2,393.0</td><td class='number'>45.56</td><td class='number'>109,025.908</td></tr><tr class=''><td>battery (removed)</td><td class='number'>-27.0</td><td class='number'>-5.50</td><td class='number'>148.500</td></tr><tr class=''><td>battery (installed)</td><td class='number'>23.0</td><td class='number'>-5.00</td><td class='number'>-115.000</td></tr><tr class=''><td>GPS (installed)</td><td class='number'>6.5</td><td class='number'>14.25</td><td class='number'>92.625</td></tr><tr class='total'><td>Empty aircraft</td><td class='number'>2,395.5</td><td class='number'>45.57</td><td class='number'>109,152.033</td></tr></table>
<p class="note">Arms are aft of the datum. The base's moment is its exact one, and not its weight × its rounded arm.
The new arm is the total moment ÷ the total weight, rounded half to even.</p>
</html>