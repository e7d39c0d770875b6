# Notes

## Open questions
- **Should a line that billing has never heard of be switched off?** It's held, since a billing export that was cut short would otherwise disconnect paying customers. A line whose subscriptions have all ended is switched off.
- **Is "excludes" only a sales rule, or can't the network run both?** It's taken as both. The old feature goes off just before the new one comes on, so there's a short gap in it and in what relied on it.
- **Is a bundle that's billed twice a mistake?** It's taken as two purchases, so its allowances count twice.
- **Does the network have features that billing doesn't manage?** It's assumed not to. A feature that the catalog doesn't list is stray, and is switched off.

## Rules that must always hold
1. After the repairs, my line has exactly what I've bought, with my family's allowances.
2. Nothing is switched on before its prerequisite, or while something that it excludes is on.
3. A feature that any of my bundles still grants is never switched off, even for a moment.
4. What's already right on my line is left alone.
5. If my purchases contradict each other, a person looks at my line, and no repair touches it.
6. My old service stays up until the new one is on, unless one excludes the other.
