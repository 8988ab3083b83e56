<style>
  .collection { font-weight: bold; }
  .sign > .collection { margin: 6pt 0 -10pt; font-size: 28pt; }
  .finder .collection { break-after: avoid; font-size: 14pt; }
  .finder .collection th { padding-top: 12pt; }
  .label > .collection { font-size: 12pt; }
</style>
