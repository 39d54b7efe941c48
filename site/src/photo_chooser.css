img { max-width: 100%; max-height: 16rem; box-shadow: var(--hung) }
