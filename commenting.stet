// Comments, uncomments and restyles selected text, under any comment syntax that you declare.

pub module

import ./core/syntaxes

pub type TabWidth = syntaxes.TabWidth

pub type Syntax = syntaxes.Syntax
pub type Block = syntaxes.Block
pub type Quote = syntaxes.Quote
pub type BadSyntax = syntaxes.BadSyntax
