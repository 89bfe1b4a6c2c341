/* On a small screen, Start comes before the rules, so that it needs no scrolling. */
@media (max-width: 600px), (max-height: 640px) { .opening { order: -1 } }
