<!doctype html>
<html lang="en">
<meta charset="utf-8">
<title>Weighing report 7001: N4821K</title>
<style>
  @page { margin: 0.7in; }
  body { font: 10.5pt/1.35 system-ui, sans-serif; color: #000; max-width: 7in; margin: 1em auto; }
  h1 { font-size: 17pt; margin: 0; }
  h2 { font-size: 12pt; margin: 1.3em 0 0.3em; break-after: avoid; }
  h1, td, dd { overflow-wrap: anywhere; }
  dl { display: grid; grid-template-columns: max-content 1fr; gap: 0.1em 1.5em; break-inside: avoid; }
  dd { margin: 0; }
  .result { border: 2px solid; padding: 0.6em 0.9em; font-size: 13pt; }
  .result dd { font-weight: bold; }
  table { width: 100%; border-collapse: collapse; font-variant-numeric: tabular-nums; }
  tr { break-inside: avoid; }
  th, td { padding: 0.15em 0.5em; border-bottom: 1px solid #bbb; text-align: left; }
  thead th { border-bottom: 1px solid; }
  .total td { border-top: 1px solid; font-weight: bold; }
  .number { text-align: right; white-space: nowrap; }
  .note { font-size: 9pt; }
</style>

<h1>Weighing report 7001: N4821K</h1>
<dl class="result">
  <dt>Empty weight</dt><dd>2,393.0 lb</dd>
  <dt>Centre of gravity arm</dt><dd>45.56 in</dd>
</dl>
<dl>
  <dt>Mechanic</dt><dd>max, opened 2026-12-28 (UTC)</dd>
  <dt>Signed by inspector</dt><dd>ida, 2027-01-04 (UTC)</dd>
</dl>
<h2>Readings</h2>
<table><thead><tr><th>Scale</th><th class='number'>Gross (lb)</th><th class='number'>Tare (lb)</th><th class='number'>Net (lb)</th></tr></thead><tr><td>Nose</td><td class='number'>412.3</td><td class='number'>12.0</td><td class='number'>400.3</td></tr><tr><td>Nose</td><td class='number'>411.9</td><td class='number'>11.5</td><td class='number'>400.4</td></tr><tr><td>Left main</td><td class='number'>1,105.0</td><td class='number'>9.5</td><td class='number'>1,095.5</td></tr><tr><td>Left main</td><td class='number'>1,107.0</td><td class='number'>9.0</td><td class='number'>1,098.0</td></tr><tr><td>Left main</td><td class='number'>1,104.6</td><td class='number'>8.5</td><td class='number'>1,096.1</td></tr><tr><td>Right main</td><td class='number'>1,131.7</td><td class='number'>10.5</td><td class='number'>1,121.2</td></tr></table>
<p class="note">The net readings at each scale agree within the tolerance of 2.5 lb.</p>
<h2>Attitude</h2>
<table><thead><tr><th>Reaction</th><th class='number'>Arm (in)</th><th class='number'>CG height (in)</th><th class='number'>Corrected arm (in)</th></tr></thead><tr><td>Nose</td><td class='number'>-10.50</td><td class='number'>44.25</td><td class='number'>-9.15</td></tr><tr><td>Left main</td><td class='number'>55.20</td><td class='number'>40.10</td><td class='number'>56.43</td></tr><tr><td>Right main</td><td class='number'>54.65</td><td class='number'>38.80</td><td class='number'>55.84</td></tr></table>
<p class="note">Pitch -1.75°, where nose up is positive. Corrected arm = arm − CG height × tan(pitch).</p>
<h2>Weight and balance</h2>
<table><thead><tr><th>Item</th><th class='number'>Weight (lb)</th><th class='number'>Arm (in)</th><th class='number'>Moment (lb·in)</th></tr></thead><tr class=''><td>Nose (average net)</td><td class='number'>400.4</td><td class='number'>-9.15</td><td class='number'>-3,663.660</td></tr><tr class=''><td>Left main (average net)</td><td class='number'>1,096.5</td><td class='number'>56.43</td><td class='number'>61,875.495</td></tr><tr class=''><td>Right main (average net)</td><td class='number'>1,121.2</td><td class='number'>55.84</td><td class='number'>62,607.808</td></tr><tr class=''><td>hydraulic fluid (3.2 lb aboard, counts)</td><td class='number'>0.0</td><td class='number'>21.40</td><td class='number'>0.000</td></tr><tr class=''><td>oil (15.5 lb drained, added back)</td><td class='number'>15.5</td><td class='number'>-14.25</td><td class='number'>-220.875</td></tr><tr class=''><td>usable fuel (240.6 lb aboard, taken out)</td><td class='number'>-240.6</td><td class='number'>48.10</td><td class='number'>-11,572.860</td></tr><tr class=''><td>water (41.7 lb drained, doesn&#39;t count)</td><td class='number'>0.0</td><td class='number'>96.00</td><td class='number'>0.000</td></tr><tr class='total'><td>Empty aircraft</td><td class='number'>2,393.0</td><td class='number'>45.56</td><td class='number'>109,025.908</td></tr></table>
<p class="note">Arms are aft of the datum. Averages and arms are rounded half to even.</p>
</html>