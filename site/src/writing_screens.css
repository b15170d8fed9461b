.editor { --column-width: 24rem; align-items: start }
.topics { --gap: 0.35rem }
textarea.reply { min-height: 14rem; max-height: none }
