Wasu bɛ̀luka alɔ̃́mɛ́.
Ŋɔ́riru bɛ̀ka hɔ wasu.
Ami kɛ̀tusə̀ sila abɛ́ka.
Nisu amika apelemɛ́.
Amisə̀ nikɔ̃mɛ́.
