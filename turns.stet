// Resolves the turns of a coastal trading game in which news travels only aboard boats.
