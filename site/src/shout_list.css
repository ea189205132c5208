.lesson { font-size: 0.9rem; line-height: 1.35 }
.muted { font-size: 0.85rem; line-height: 1.35 }

/* extra/data_table sets a width for its table and each column, which is more than a phone has.
   These rules make them no wider than they need to be, so that all the columns show at once. */
.shouts :global(table) { width: 100%; min-width: 0; table-layout: auto }
.shouts :global(tr) { --row-background: var(--panel) }
.shouts :global(tr:has(.costliest)) { --row-background: #33290f }

.shouts :global(:is(th, td)) {
  width: auto;
  max-width: none;
  height: auto;
  padding: 5px 4px;
  white-space: normal;
}

.shouts :global(th) { background: var(--panel) }
.shouts :global(:is(th, td):first-child) { text-align: center }

.kept, .coached, .costliest { font-size: 0.75rem; text-transform: uppercase }
.kept, .coached { color: var(--practice) }
.costliest { color: var(--signal) }

@media (max-width: 380px) {
  .shouts :global(:is(th, td)) { padding-inline: 3px; font-size: 0.8rem }
  .shouts :global(:is(th, td):first-child) { padding-left: 0 }
  .shouts button { padding-inline: 6px }
  .kept, .coached, .costliest { font-size: 0.7rem }
}
