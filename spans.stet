// Labeled spans of text: marking, resizing and linking them, under rules about which labels may
// overlap. This file lists what the package offers, and README.md shows how to use it.

pub module

// A panic or a hang would lose whatever its user hadn't saved.
must only panic explicitly
must terminate

import ./src/alignment
import ./src/document
import ./src/marks
import ./src/passage
import ./src/rules
import ./src/words

pub type Passage = passage.Passage
pub type Side = passage.Side
pub type Direction = words.Direction
pub type Drag = words.Drag
pub type Words = words.Words
pub type BadWord = words.BadWord

pub type Mark = rules.Mark
pub type Rules = rules.Rules
pub type Relation = rules.Relation
pub type DefaultRelation = rules.DefaultRelation

pub type Document = document.Document
pub type Span = document.Span
pub type SpanId = marks.SpanId
pub type Link = document.Link
pub type OnConflict = document.OnConflict
pub type Outcome = document.Outcome
pub type Suggestion = document.Suggestion
pub type Refusal = document.Refusal

pub type Correction = alignment.Correction
pub type CorrectionError = alignment.CorrectionError
pub type OnLost = document.OnLost
pub type Corrected = document.Corrected

pub type Line = document.Line
pub type TextBox = document.TextBox
pub type Height = document.Height
pub type BadBox = document.BadBox
pub type Layout = document.Layout
pub type Row = document.Row
pub type Bar = document.Bar
pub type Point = document.Point

pub type Saved = document.Saved
pub type RestoreError = document.RestoreError
