<style>
  body { font: 16px/1.5 system-ui, sans-serif; margin: 0; color: #1d2622; background: #fbfcfb; }
  header { background: #14452f; padding: 0.75rem 1.5rem; }
  header a { color: #fff; margin-right: 1.25rem; text-decoration: none; }
  header a:first-child { font-weight: 700; }
  main { padding: 0.5rem 1.5rem 3rem; overflow-wrap: anywhere; }
  p { max-width: 46rem; }
  a { color: #0b5cad; }
  label { display: block; margin: 0.5rem 0; }
  label input { display: block; }
  input, button { font: inherit; padding: 0.25rem 0.6rem; }
  pre { background: #edf1ee; padding: 0.75rem; max-width: 44rem; overflow-x: auto; }
  .title { font-size: 1.2rem; }
  .names { display: flex; flex-wrap: wrap; gap: 0.4rem; list-style: none; padding: 0; }
  .names li { background: #edf1ee; border-radius: 4px; padding: 0 0.5rem; }
  .compatible { background: #d9f2df; color: #0f4d24; }
  .incompatible { background: #fbe3e0; color: #7d1a10; }
  .answer { background: #edf1ee; font-weight: 700; }
  .verdict, .answer { display: inline-block; font-size: 1.3rem; padding: 0.3rem 1rem; border-radius: 6px; }
  .reasons ul { margin: 0.2rem 0 0.6rem; padding-left: 1.2rem; }
  .pages a { display: inline-block; margin: 0 1.25rem 0.75rem 0; }
  table { border-spacing: 3px; overflow-wrap: normal; }
  th, td { padding: 0.3rem 0.7rem; text-align: left; vertical-align: top; }
  th { position: sticky; background: #fbfcfb; white-space: nowrap; }
  thead th { top: 0; }
  tbody th { left: 0; }
  td a { color: inherit; }
  .plans td a { color: #0b5cad; }
  .leave-out { font-size: 0.85rem; margin-left: 0.5rem; white-space: nowrap; }
  details { font-size: 0.85rem; }
  details .reasons { min-width: 14rem; }
  summary { cursor: pointer; }
  li button { font-size: 0.8rem; margin: 0.15rem 0.5rem; }
</style>
