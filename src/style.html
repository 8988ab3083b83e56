<style>
  body { margin: 0; font: 12pt/1.3 Helvetica, Arial, sans-serif; color: #000; background: #fff; }
  h1, h2, p, ul { margin: 0; }
  .range { font-weight: bold; overflow-wrap: anywhere; }
  .help { margin-top: 12pt; font-size: 10pt; }
  @page { margin: 12mm; }
  @page sign { size: landscape; }
  @media screen {
    body { max-width: 250mm; margin: 10mm auto; }
    .sign { margin-bottom: 10mm; padding: 8mm; border: 1px solid #888; }
  }

  .sign { page: sign; text-align: center; }
  .sign + .sign { break-before: page; }
  .sign h1 { padding-bottom: 6pt; border-bottom: 4pt solid; font-size: 36pt; }
  .stretch > .range { margin-top: 18pt; line-height: 1.1; }
  .large { font-size: 84pt; }
  .medium { font-size: 60pt; }
  .small { font-size: 42pt; }
  .stretch > .subjects { margin: 10pt 0 18pt; font-size: 28pt; }
  .bays { padding: 8pt 0 0; border-top: 1pt solid; columns: 3; list-style: none; text-align: left; }
  .bays li { break-inside: avoid; }

  .finder h2 { margin: 16pt 0 6pt; break-after: avoid; }
  .finder table { width: 100%; border-collapse: collapse; }
  .finder tr { break-inside: avoid; }
  .finder th, .finder td { padding: 3pt 8pt 3pt 0; border-bottom: 1px solid #888; text-align: left; }

  .label {
    display: inline-block; box-sizing: border-box; width: 90mm; min-height: 45mm; padding: 4mm;
    border: 1px dashed #888; vertical-align: top; break-inside: avoid; font-size: 10pt;
  }
  .label h2 { font-size: 14pt; }
  .label > .range { margin: 2mm 0; font-size: 20pt; line-height: 1.1; }
</style>
