input { min-width: 0; text-align: end; font-variant-numeric: tabular-nums; }
