<!--
  The program lays out the table and the diagram from some of these sizes. If you change one of
  them, change it in sheet.stet too:
  - @page: the paper and its margin, which give body its max-width
  - body and .dense: the size of type
  - the cells of .products and .dense: the border, the padding at the sides and the min-width
  - .wide svg: the max-height
  font.stet has the widths of DejaVu Serif, the last font that body names. README.md quotes that
  font, the page's width, and how large the diagram's names print.

  sheet.stet leaves this note out of the page.
-->
<style>
  @page { size: A4; margin: 15mm; }
  @page sideways { size: A4 landscape; }
  body { max-width: 180mm; margin: 2em auto; padding: 0 1em; color: #1b1b1b; background: #fff;
         font: 11pt/1.45 Cambria, Georgia, "DejaVu Serif", serif; }
  h1 { font-size: 20pt; margin-bottom: 0.3em; }
  h2 { font-size: 14pt; margin-top: 1.6em; border-bottom: 1px solid #999; break-after: avoid; }
  table { border-collapse: collapse; margin: 1em 0; print-color-adjust: exact; }
  tr { break-inside: avoid; }
  th, td { padding: 0.1em 0.8em 0.1em 0; text-align: left; vertical-align: top; }
  .elements { columns: 80mm; padding: 0; list-style: none; }
  .elements li { break-inside: avoid; }
  .products { break-inside: avoid; }
  .products th, .products td { border: 1px solid #bbb; padding: 0.15em 0.4em; min-width: 1.6em;
                               text-align: center; white-space: nowrap; }
  .products th { background: #e6ebf2; }
  .products .identity { background: #fdf0c8; }
  .dense { font-size: 8pt; line-height: 1.15; }
  .dense th, .dense td { padding: 0.05em 0.3em; }
  .subgroups { width: 100%; font-size: 10pt; }
  .subgroups tr { border-bottom: 1px solid #ddd; }
  .diagram { break-inside: avoid; }
  figure { margin: 1em 0; text-align: center; overflow-x: auto; }
  h2 small { float: right; font-size: 10pt; font-weight: normal; color: #555; }
  ol li { margin-bottom: 0.7em; break-inside: avoid; }
  .answers { break-before: page; }
  .answers p { margin: 0.15em 0; }
  .answers .asked { font-weight: bold; }
  @media screen { .wide figure { margin: 1em calc(50% - 48vw); } }
  @media print {
    body { max-width: none; margin: 0; padding: 0; }
    svg { max-width: 100%; height: auto; }
    .wide { page: sideways; }
    .wide svg { max-height: 140mm; }
  }
</style>
