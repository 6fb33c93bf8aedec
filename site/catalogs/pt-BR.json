{
  "deps/extra/data_table/data_table.Say.table_ascending: {column}, ascending": "{column}, crescente",
  "deps/extra/data_table/data_table.Say.table_blank: (blank)": "(em branco)",
  "deps/extra/data_table/data_table.Say.table_clear_filters: Clear filters": "Limpar filtros",
  "deps/extra/data_table/data_table.Say.table_clear_selection: Clear selection": "Limpar seleção",
  "deps/extra/data_table/data_table.Say.table_columns: Columns": "Colunas",
  "deps/extra/data_table/data_table.Say.table_descending: {column}, descending": "{column}, decrescente",
  "deps/extra/data_table/data_table.Say.table_filter: Filter by {column}": "Filtrar por {column}",
  "deps/extra/data_table/data_table.Say.table_filter_in_use: Filter by {column} ({count, number})": "Filtrar por {column} ({count, number})",
  "deps/extra/data_table/data_table.Say.table_loading: Loading…": "Carregando…",
  "deps/extra/data_table/data_table.Say.table_no: No": "Não",
  "deps/extra/data_table/data_table.Say.table_no_matches: No results": "Nenhum resultado",
  "deps/extra/data_table/data_table.Say.table_no_matches_hint: Try other words, or fewer filters.": "Tente outras palavras ou menos filtros.",
  "deps/extra/data_table/data_table.Say.table_no_rows: Nothing here yet": "Nada aqui ainda",
  "deps/extra/data_table/data_table.Say.table_number: {n, number}": "{n, number}",
  "deps/extra/data_table/data_table.Say.table_page_size: Rows per page": "Linhas por página",
  "deps/extra/data_table/data_table.Say.table_reset: Reset": "Limpar",
  "deps/extra/data_table/data_table.Say.table_resize: Resize {column}": "Redimensionar {column}",
  "deps/extra/data_table/data_table.Say.table_search: Search": "Buscar",
  "deps/extra/data_table/data_table.Say.table_select_all: Select all {total, number}": "Selecionar todas as {total, number}",
  "deps/extra/data_table/data_table.Say.table_select_page: Select all rows shown": "Selecionar todas as linhas visíveis",
  "deps/extra/data_table/data_table.Say.table_select_row: Select {row}": "Selecionar {row}",
  "deps/extra/data_table/data_table.Say.table_selected: {count, number} of {total, number} selected": "{count, number} de {total, number} selecionadas",
  "deps/extra/data_table/data_table.Say.table_showing: {first, number}–{last, number} of {total, number}": "{first, number}–{last, number} de {total, number}",
  "deps/extra/data_table/data_table.Say.table_sort: Sort by": "Ordenar por",
  "deps/extra/data_table/data_table.Say.table_sort_rank: {column}, sort {rank, number}": "{column}, ordem {rank, number}",
  "deps/extra/data_table/data_table.Say.table_unsorted: Default order": "Ordem padrão",
  "deps/extra/data_table/data_table.Say.table_yes: Yes": "Sim",
  "deps/extra/data_table/pagination.Say.pagination_next: Next page": "Próxima página",
  "deps/extra/data_table/pagination.Say.pagination_number: {page, number}": "{page, number}",
  "deps/extra/data_table/pagination.Say.pagination_page: Page {page, number}": "Página {page, number}",
  "deps/extra/data_table/pagination.Say.pagination_pages: Pages": "Páginas",
  "deps/extra/data_table/pagination.Say.pagination_previous: Previous page": "Página anterior",
  "deps/extra/zoomable/buttons.Say.zoom_fit: Show all": "Mostrar tudo",
  "deps/extra/zoomable/buttons.Say.zoom_in: Zoom in": "Aproximar",
  "deps/extra/zoomable/buttons.Say.zoom_out: Zoom out": "Afastar",
  "document: You Said by Friday": "Você Disse Até Sexta",
  "site/src/account_screen.Say.change_password: Change password": "Trocar a senha",
  "site/src/account_screen.Say.current_password: Current password": "Senha atual",
  "site/src/account_screen.Say.moved_house: Moved to another lane?": "Mudou de viela?",
  "site/src/account_screen.Say.new_password: New password": "Nova senha",
  "site/src/account_screen.Say.password: Password": "Senha",
  "site/src/account_screen.Say.password_changed: Your password has been changed.": "Sua senha foi trocada.",
  "site/src/account_screen.Say.sign_out: Sign out": "Sair",
  "site/src/account_screen.Say.title: Your account": "Sua conta",
  "site/src/app.Say.way_out: See what you can do": "Veja o que você pode fazer",
  "site/src/board_screen.Say.by_lane: Lane by lane": "Viela por viela",
  "site/src/board_screen.Say.headline: What the sewer project promised, and what it did": "O que a obra do esgoto prometeu, e o que fez",
  "site/src/board_screen.Say.how_kept: It's kept once two different residents of the lane confirm it, and nobody disputes it. Staff can never confirm one.": "Só está cumprida quando dois moradores diferentes da viela confirmam e ninguém contesta. A equipe nunca pode confirmar.",
  "site/src/board_screen.Say.how_moved: Moving a date takes a reason, and the old date stays on show for good.": "Para mudar a data é preciso dar um motivo, e a data antiga fica à vista para sempre.",
  "site/src/board_screen.Say.how_overdue: It's late from the first date promised, however often that's moved. Reporting it done isn't enough to clear it.": "O atraso conta desde a primeira data prometida, por mais que ela mude. Não basta o projeto dizer que terminou.",
  "site/src/board_screen.Say.how_title: How promises are counted": "Como as promessas são contadas",
  "site/src/board_screen.Say.how_waiting: A problem waits from the day it's reported until the project promises a date, whatever it replies. Only the lane's residents can close one that needs no date. Each lane's page counts those that were closed or removed.": "Um problema espera desde o dia em que é relatado até o projeto prometer uma data, seja qual for a resposta. Só os moradores da viela podem encerrar um que não precisa de data. A página de cada viela conta os encerrados e os apagados.",
  "site/src/board_screen.Say.kept: Kept": "Cumpridas",
  "site/src/board_screen.Say.lane: Lane": "Viela",
  "site/src/board_screen.Say.lede: The project sets the dates. Only the people who live in a lane can say that a promise was kept.": "Quem marca a data é o projeto. Mas só quem mora na viela pode dizer que a promessa foi cumprida.",
  "site/src/board_screen.Say.longest: longest: {days, plural, one {# day} other {# days}}": "há até {days, plural, =0 {# dias} one {# dia} other {# dias}}",
  "site/src/board_screen.Say.longest_overdue: Longest overdue": "As mais atrasadas",
  "site/src/board_screen.Say.moved: Moved": "Remarcadas",
  "site/src/board_screen.Say.no_lanes: No lanes have been added yet.": "Nenhuma viela foi cadastrada ainda.",
  "site/src/board_screen.Say.none_yet: No promises yet": "Ainda sem promessas",
  "site/src/board_screen.Say.overdue: Overdue": "Atrasadas",
  "site/src/board_screen.Say.waiting: Waiting for a date": "Esperando uma data",
  "site/src/board_screen.Say.waiting_column: Waiting": "Sem data",
  "site/src/for_you_screen.Say.add_lanes: Add the lanes": "Cadastrar as vielas",
  "site/src/for_you_screen.Say.first_steps: Begin by adding the lanes. Then invite the project's liaison from People, and pass this site's address around.": "Comece cadastrando as vielas. Depois convide o agente do projeto em Pessoas e espalhe o endereço deste site.",
  "site/src/for_you_screen.Say.hello: Hello, {name}": "Olá, {name}",
  "site/src/for_you_screen.Say.in_your_lane: Still owed to your lane": "O que ainda devem à sua viela",
  "site/src/for_you_screen.Say.just_kept: Kept, but you can still dispute it": "Cumpridas, mas você ainda pode contestar",
  "site/src/for_you_screen.Say.kept_by: Confirmed by {first} and {second}.": "Confirmada por {first} e {second}.",
  "site/src/for_you_screen.Say.last_day: You can dispute it through {day}.": "Você pode contestar até {day}.",
  "site/src/for_you_screen.Say.none_waiting: No thread is waiting for a date.": "Nenhuma conversa está esperando data.",
  "site/src/for_you_screen.Say.none_with_lanes: No report is waiting for a lane.": "Nenhum serviço esperando conferência.",
  "site/src/for_you_screen.Say.nothing_owed: There are no other open promises.": "Não há outras promessas em aberto.",
  "site/src/for_you_screen.Say.nothing_to_check: There's no work for you to check right now.": "Não há serviço para você conferir agora.",
  "site/src/for_you_screen.Say.nothing_to_do: No work is outstanding.": "Nenhum serviço pendente.",
  "site/src/for_you_screen.Say.thread_in: Open the thread in {lane}": "Abrir a conversa em {lane}",
  "site/src/for_you_screen.Say.title: For you": "Para você",
  "site/src/for_you_screen.Say.to_check: Was it really done?": "Foi feito mesmo?",
  "site/src/for_you_screen.Say.to_do: Promises to keep": "Promessas a cumprir",
  "site/src/for_you_screen.Say.waiting: Waiting for a date": "Esperando uma data",
  "site/src/for_you_screen.Say.where_do_you_live: Where do you live?": "Onde você mora?",
  "site/src/for_you_screen.Say.why_we_ask: The forum is for people who live here. Once an organizer lets you in, you can report problems in your lane and say whether promises were kept.": "O fórum é para quem mora aqui. Depois que a organização liberar sua entrada, você pode relatar problemas da sua viela e dizer se as promessas foram cumpridas.",
  "site/src/for_you_screen.Say.with_lanes: Being checked by residents": "Os moradores estão conferindo",
  "site/src/form_parts.Say.cancel: Cancel": "Cancelar",
  "site/src/forum_screens.Say.details: Where is it, and since when?": "Onde é, e desde quando?",
  "site/src/forum_screens.Say.every_lane: Every lane": "Todas as vielas",
  "site/src/forum_screens.Say.newest: Newest threads": "Conversas mais novas",
  "site/src/forum_screens.Say.nothing: There are no threads here.": "Não há conversas aqui.",
  "site/src/forum_screens.Say.older: Older threads": "Conversas mais antigas",
  "site/src/forum_screens.Say.only_residents: Only residents who have been let in to a lane can start a thread.": "Só moradores já liberados numa viela podem começar uma conversa.",
  "site/src/forum_screens.Say.photos_later: You can add photos once it's posted.": "Você pode colocar fotos depois de publicar.",
  "site/src/forum_screens.Say.post: Post": "Publicar",
  "site/src/forum_screens.Say.report: Report a problem": "Relatar um problema",
  "site/src/forum_screens.Say.search: Search titles": "Buscar nos títulos",
  "site/src/forum_screens.Say.subtitle: What's wrong in each lane, and what the project has said about it.": "O que está errado em cada viela, e o que o projeto disse.",
  "site/src/forum_screens.Say.summary: In a few words": "Em poucas palavras",
  "site/src/forum_screens.Say.summary_example: Trench left open by the bakery": "Vala aberta em frente à padaria",
  "site/src/forum_screens.Say.title: Forum": "Fórum",
  "site/src/forum_screens.Say.topic: What kind of problem?": "Que tipo de problema?",
  "site/src/forum_screens.Say.who_reads: In {lane}. Your neighbors and the project will see it, with your name. The public board only shows what kind of problem it is, and how long it waits for a date.": "Em {lane}. Seus vizinhos e o projeto vão ver, com o seu nome. O painel público só mostra o tipo de problema e quanto tempo ele espera por uma data.",
  "site/src/hidden_words.Say.hidden_by: Hidden from the public by {name}": "Ocultado do público por {name}",
  "site/src/hidden_words.Say.hide: Hide from the public": "Ocultar do público",
  "site/src/hidden_words.Say.hide_these: Hide from the public: {words}": "Ocultar do público: {words}",
  "site/src/hidden_words.Say.show: Show to the public": "Mostrar ao público",
  "site/src/hidden_words.Say.show_them: Show them": "Mostrar",
  "site/src/hidden_words.Say.show_these: Show to the public: {words}": "Mostrar ao público: {words}",
  "site/src/hidden_words.Say.sure: Put these words back on the public board?": "Colocar este texto de volta no painel público?",
  "site/src/lane_change_views.Say.change_it: Change it": "Mudar",
  "site/src/lane_change_views.Say.change_lane: Change lane": "Mudar a viela",
  "site/src/lane_change_views.Say.changed_it: {name} changed the lane from {old_lane} to {new_lane}.": "{name} mudou a viela de {old_lane} para {new_lane}.",
  "site/src/lane_change_views.Say.choose: Choose…": "Escolha…",
  "site/src/lane_change_views.Say.new_lane: New lane": "Nova viela",
  "site/src/lane_change_views.Say.now_in: This thread is in {lane}. The change will show in it, with your name.": "Esta conversa está em {lane}. A mudança vai aparecer nela, com o seu nome.",
  "site/src/lane_change_views.Say.promises_stay: Promises that have already been made stay with their lane, and only its residents can confirm them.": "As promessas já feitas ficam na viela delas, e só quem mora lá pode confirmar.",
  "site/src/lane_change_views.Say.says_stay: “No date needed” only counts in the lane where it was said, so this may change whether the thread is waiting for a date.": "“Não precisa de data” só vale na viela em que foi dito, então a conversa pode voltar a esperar data, ou deixar de esperar.",
  "site/src/lane_change_views.Say.story: Changes of lane": "Mudanças de viela",
  "site/src/lane_problems.Say.none_waiting: No thread is waiting for a date.": "Nenhuma conversa está esperando data.",
  "site/src/lane_problems.Say.others: Threads closed by residents: {closed}. Threads removed: {removed}.": "Conversas encerradas pelos moradores: {closed}. Conversas apagadas: {removed}.",
  "site/src/lane_problems.Say.replied: The project has replied": "O projeto já respondeu",
  "site/src/lane_problems.Say.since: Since {day}": "Desde {day}",
  "site/src/lane_problems.Say.waiting: Waiting for a date": "Esperando uma data",
  "site/src/lane_request.Say.ask: Ask to join": "Pedir para entrar",
  "site/src/lane_request.Say.ask_again: Change my request": "Mudar meu pedido",
  "site/src/lane_request.Say.choose: Choose…": "Escolha…",
  "site/src/lane_request.Say.declined: The organizers couldn't confirm that you live there. Talk to the residents' association, or ask again with more detail.": "A organização não conseguiu confirmar que você mora lá. Procure a associação de moradores ou peça de novo com mais detalhes.",
  "site/src/lane_request.Say.house_hint: A number or a landmark. Only the organizers see it, and it's erased once they decide.": "Um número ou ponto de referência. Só a organização vê, e é apagado depois da decisão.",
  "site/src/lane_request.Say.no_lanes: No lanes have been added yet. Come back soon.": "Nenhuma viela foi cadastrada ainda. Volte em breve.",
  "site/src/lane_request.Say.pending: You asked to join {lane}, at “{address}”. An organizer will check that you live there.": "Você pediu para entrar em {lane}, no endereço “{address}”. A organização vai conferir se você mora lá.",
  "site/src/lane_request.Say.your_house: Which house is yours?": "Qual é a sua casa?",
  "site/src/lane_request.Say.your_lane: Your lane": "Sua viela",
  "site/src/lane_screen.Say.all: All": "Todas",
  "site/src/lane_screen.Say.as_of: The project's promises, as of {day}": "As promessas do projeto, em {day}",
  "site/src/lane_screen.Say.moved: Moved": "Remarcadas",
  "site/src/lane_screen.Say.nothing: There are no promises to show.": "Não há promessas para mostrar.",
  "site/src/lane_screen.Say.only_kept: Only kept promises are listed: {count} of {whole}.": "Só estão listadas as promessas cumpridas: {count} de {whole}.",
  "site/src/lane_screen.Say.only_moved: Only moved promises are listed: {count} of {whole}.": "Só estão listadas as promessas remarcadas: {count} de {whole}.",
  "site/src/lane_screen.Say.only_overdue: Only overdue promises are listed: {count} of {whole}.": "Só estão listadas as promessas atrasadas: {count} de {whole}.",
  "site/src/lane_screen.Say.open_thread: Open the thread": "Abrir a conversa",
  "site/src/lane_screen.Say.overdue: Overdue": "Atrasadas",
  "site/src/lane_screen.Say.show: Show": "Mostrar",
  "site/src/lane_screen.Say.threads: This lane's threads": "Conversas desta viela",
  "site/src/lanes_screen.Say.add: Add lane": "Cadastrar viela",
  "site/src/lanes_screen.Say.lane_name: Name of the lane": "Nome da viela",
  "site/src/lanes_screen.Say.new_name: New name": "Novo nome",
  "site/src/lanes_screen.Say.no_lanes: Add the first lane, so that its residents can ask to join.": "Cadastre a primeira viela, para que os moradores possam pedir para entrar.",
  "site/src/lanes_screen.Say.rename: Rename": "Renomear",
  "site/src/lanes_screen.Say.rename_lane: Rename {lane}": "Renomear {lane}",
  "site/src/lanes_screen.Say.residents: {count, plural, =0 {No residents} one {# resident} other {# residents}}": "{count, plural, =0 {Nenhum morador} one {# morador} other {# moradores}}",
  "site/src/lanes_screen.Say.save: Save": "Salvar",
  "site/src/lanes_screen.Say.subtitle: A lane can be renamed but never removed, so its promises stay on the board.": "Uma viela pode mudar de nome, mas nunca é apagada. Assim suas promessas continuam no painel.",
  "site/src/lanes_screen.Say.title: Lanes": "Vielas",
  "site/src/lanes_screen.Say.too_few: Needs two to confirm a promise": "Precisa de dois para confirmar uma promessa",
  "site/src/layout.Say.app_name: You Said by Friday": "Você Disse Até Sexta",
  "site/src/layout.Say.for_you: For you": "Para você",
  "site/src/layout.Say.forum: Forum": "Fórum",
  "site/src/layout.Say.lanes: Lanes": "Vielas",
  "site/src/layout.Say.people: People": "Pessoas",
  "site/src/layout.Say.promises: Promises": "Promessas",
  "site/src/layout.Say.sign_in: Sign in": "Entrar",
  "site/src/layout.Say.sign_in_again: Sign in again": "Entre de novo",
  "site/src/layout.Say.your_account: Your account": "Sua conta",
  "site/src/newcomers.Say.advice: Check that each really lives there, has no other account and doesn't work for the project. Two residents are enough to call a promise kept.": "Confira se cada pessoa mora mesmo lá, não tem outra conta e não trabalha para o projeto. Bastam dois moradores para dar uma promessa por cumprida.",
  "site/src/newcomers.Say.decline: Decline": "Recusar",
  "site/src/newcomers.Say.decline_name: Decline {name}": "Recusar {name}",
  "site/src/newcomers.Say.let_in: Let in": "Liberar",
  "site/src/newcomers.Say.let_name_in: Let {name} in": "Liberar {name}",
  "site/src/newcomers.Say.nobody: Nobody is waiting.": "Ninguém está esperando.",
  "site/src/newcomers.Say.title: Waiting to be let in": "Esperando para entrar",
  "site/src/newcomers.Say.was_let_in: {name} is now a resident of {lane}.": "{name} agora faz parte de {lane}.",
  "site/src/people_screen.Say.active: Active": "Ativa",
  "site/src/people_screen.Say.disabled: Disabled": "Desativada",
  "site/src/people_screen.Say.email: Email": "E-mail",
  "site/src/people_screen.Say.invite: Invite someone": "Convidar alguém",
  "site/src/people_screen.Say.invited: Invited": "Convite enviado",
  "site/src/people_screen.Say.manage: Manage": "Gerenciar",
  "site/src/people_screen.Say.manage_name: Manage {email}": "Gerenciar {email}",
  "site/src/people_screen.Say.name: Name": "Nome",
  "site/src/people_screen.Say.role: Role": "Papel",
  "site/src/people_screen.Say.state: Account": "Conta",
  "site/src/people_screen.Say.subtitle: Everyone who has an account, or has been invited to one.": "Todo mundo que tem conta ou recebeu convite.",
  "site/src/people_screen.Say.title: People": "Pessoas",
  "site/src/person_dialogs.Say.change_role: Change the role": "Mudar o papel",
  "site/src/person_dialogs.Say.close: Close": "Fechar",
  "site/src/person_dialogs.Say.disable: Disable the account": "Desativar a conta",
  "site/src/person_dialogs.Say.enable: Enable the account": "Reativar a conta",
  "site/src/person_dialogs.Say.invite: Invite": "Convidar",
  "site/src/person_dialogs.Say.invite_title: Invite someone": "Convidar alguém",
  "site/src/person_dialogs.Say.no_lane: No lane yet": "Ainda sem viela",
  "site/src/person_dialogs.Say.save_lane: Save the lane": "Salvar a viela",
  "site/src/person_dialogs.Say.staff_warning: Anyone who becomes a liaison or an organizer can never confirm a promise again. An organizer can demote or disable any other, including you.": "Quem vira agente do projeto ou entra para a organização nunca mais pode confirmar uma promessa. Quem é da organização pode rebaixar ou desativar qualquer colega, inclusive você.",
  "site/src/person_dialogs.Say.sure: Change the role of {name} to “{role}”?": "Mudar o papel de {name} para “{role}”?",
  "site/src/person_dialogs.Say.their_email: Their email": "E-mail da pessoa",
  "site/src/person_dialogs.Say.their_lane: Their lane": "Viela da pessoa",
  "site/src/person_dialogs.Say.their_name: Their name": "Nome da pessoa",
  "site/src/person_dialogs.Say.their_role: Their role": "Papel da pessoa",
  "site/src/person_dialogs.Say.was_invited: The invitation is on its way.": "O convite está a caminho.",
  "site/src/person_dialogs.Say.withdraw: Withdraw the invitation": "Retirar o convite",
  "site/src/photo_views.Say.add: Add a photo": "Colocar foto",
  "site/src/photo_views.Say.photo: Photo {number} from {author}": "Foto {number} de {author}",
  "site/src/photo_views.Say.photos: Photos": "Fotos",
  "site/src/photo_views.Say.remove: Remove the photo": "Apagar a foto",
  "site/src/photo_views.Say.unreadable: That file couldn't be opened as a picture.": "Não deu para abrir esse arquivo como foto.",
  "site/src/post_view.Say.disputing: Disputed: {what}": "Contestado: {what}",
  "site/src/post_view.Say.promising: Promised by {day}: {what}": "Prometido até {day}: {what}",
  "site/src/post_view.Say.remove: Remove this post by {author}": "Apagar esta mensagem de {author}",
  "site/src/post_view.Say.remove_it: Remove it": "Apagar",
  "site/src/post_view.Say.removed_by_author: Its author removed this post.": "Quem escreveu apagou esta mensagem.",
  "site/src/post_view.Say.removed_by_organizer: An organizer removed this post.": "A organização apagou esta mensagem.",
  "site/src/post_view.Say.sure: Remove this post?": "Apagar esta mensagem?",
  "site/src/post_view.Say.what_stays: Its words and photos are erased for good. Any promise or dispute that came with it still counts.": "O texto e as fotos são apagados para sempre. Uma promessa ou contestação feita nela continua valendo.",
  "site/src/promise_actions.Say.confirm: Yes, it's done": "Sim, está",
  "site/src/promise_actions.Say.dispute: No, it isn't": "Não está",
  "site/src/promise_actions.Say.dispute_later: Dispute it": "Contestar",
  "site/src/promise_actions.Say.is_it_done: The project reported this done on {day}. Is it done now?": "Em {day}, o projeto avisou que terminou. Está pronto agora?",
  "site/src/promise_actions.Say.lane_decides: It counts as kept once two residents of {lane} confirm it.": "Só conta como cumprida quando dois moradores de {lane} confirmarem.",
  "site/src/promise_actions.Say.move: Move the date": "Mudar a data",
  "site/src/promise_actions.Say.report: Report it done": "Avisar que terminou",
  "site/src/promise_actions.Say.thanks: Thank you. Your word has been counted.": "Valeu! Sua palavra foi registrada.",
  "site/src/promise_card.Say.made_to: This was promised to {lane}. It's counted there, and only that lane's residents can confirm it.": "Isto foi prometido para {lane}. Conta lá, e só quem mora nessa viela pode confirmar.",
  "site/src/promise_forms.Say.as_reported: By {day}": "Até {day}",
  "site/src/promise_forms.Say.day_finished: The day it was finished": "O dia em que ficou pronto",
  "site/src/promise_forms.Say.dispute: Send the dispute": "Enviar a contestação",
  "site/src/promise_forms.Say.dispute_hint: This is posted in the thread, with your name. The public board only says that a resident disputed it.": "Isto vai para a conversa, com o seu nome. O painel público só diz que alguém da viela contestou.",
  "site/src/promise_forms.Say.finished_when: When was it finished?": "Quando ficou pronto?",
  "site/src/promise_forms.Say.go_back: Go back": "Voltar",
  "site/src/promise_forms.Say.i_saw_it: I've seen it": "Eu vi",
  "site/src/promise_forms.Say.lane_checks: Residents of {lane} will be asked to check. It counts as kept once two of them confirm it, and the date can't be moved meanwhile.": "Vamos pedir aos moradores de {lane} para conferir. Só conta como cumprida quando dois deles confirmarem, e até lá a data não pode mudar.",
  "site/src/promise_forms.Say.later: Later, on…": "Depois, em…",
  "site/src/promise_forms.Say.move: Move it": "Remarcar",
  "site/src/promise_forms.Say.new_date: New date": "Nova data",
  "site/src/promise_forms.Say.note: What was done? (optional)": "O que foi feito? (opcional)",
  "site/src/promise_forms.Say.public_hint: This goes on the public board.": "Isto aparece no painel público.",
  "site/src/promise_forms.Say.report: Ask the lane to check": "Pedir para a viela conferir",
  "site/src/promise_forms.Say.seen_it: Only confirm what you've seen for yourself. Your neighbors and the project will see your name.": "Só confirme o que você viu com os próprios olhos. Seus vizinhos e o projeto vão ver o seu nome.",
  "site/src/promise_forms.Say.still_counts: The old date stays on show, and lateness still counts from {day}.": "A data antiga continua à vista, e o atraso segue contando desde {day}.",
  "site/src/promise_forms.Say.sure: Confirm “{what}”?": "Confirmar “{what}”?",
  "site/src/promise_forms.Say.what_is_wrong: What's still wrong?": "O que ainda está errado?",
  "site/src/promise_forms.Say.why: Why is it moving?": "Por que a data mudou?",
  "site/src/promise_view.Say.a_liaison: The project": "O projeto",
  "site/src/promise_view.Say.a_resident: A resident": "Alguém da viela",
  "site/src/promise_view.Say.checking: Reported done, {count} of 2 confirmed": "Em conferência, {count} de 2",
  "site/src/promise_view.Say.confirmed_it: {name} confirmed it was done by {day}.": "{name} confirmou que ficou pronto até {day}.",
  "site/src/promise_view.Say.disputed: Disputed": "Contestada",
  "site/src/promise_view.Say.disputed_it: {name} disputed it.": "{name} contestou.",
  "site/src/promise_view.Say.kept_late: Kept, {days, plural, one {# day} other {# days}} late": "Cumprida com {days, plural, one {# dia} other {# dias}} de atraso",
  "site/src/promise_view.Say.kept_on_time: Kept on time": "Cumprida no prazo",
  "site/src/promise_view.Say.moved: Moved {times, plural, one {once} other {# times}}": "Remarcada {times, plural, one {uma vez} other {# vezes}}",
  "site/src/promise_view.Say.moved_it: {name} moved it to {day}.": "{name} remarcou para {day}.",
  "site/src/promise_view.Say.not_due: Not due yet": "No prazo",
  "site/src/promise_view.Say.overdue: {days, plural, one {# day} other {# days}} overdue": "{days, plural, one {# dia} other {# dias}} de atraso",
  "site/src/promise_view.Say.promised_it: {name} promised it by {day}.": "{name} prometeu até {day}.",
  "site/src/promise_view.Say.reported_it: {name} reported it done.": "{name} avisou que terminou.",
  "site/src/promise_view.Say.said_by: Said by": "Disseram até",
  "site/src/promise_view.Say.story: What has happened": "O que aconteceu",
  "site/src/promise_view.Say.waited: Waited {days, plural, one {# day} other {# days}} for a date": "Esperou {days, plural, one {# dia} other {# dias}} por uma data",
  "site/src/reply_form.Say.attach: Attach a promise": "Fazer uma promessa",
  "site/src/reply_form.Say.by_when: By when?": "Até quando?",
  "site/src/reply_form.Say.promise_it: Promise it": "Prometer",
  "site/src/reply_form.Say.send: Send reply": "Enviar resposta",
  "site/src/reply_form.Say.send_promise: Reply and promise": "Responder e prometer",
  "site/src/reply_form.Say.sure: Promise “{what}” by {day}?": "Prometer “{what}” até {day}?",
  "site/src/reply_form.Say.warning: A promise can't be edited or taken back. You can move its date, with a reason, but lateness will be counted from this one.": "Uma promessa não pode ser editada nem retirada. Você pode mudar a data, com um motivo, mas o atraso será contado a partir desta.",
  "site/src/reply_form.Say.what: What will be done?": "O que será feito?",
  "site/src/reply_form.Say.what_hint: This goes on the public board, so leave out residents' names.": "Isto aparece no painel público, então não cite nomes de moradores.",
  "site/src/reply_form.Say.your_reply: Your reply": "Sua resposta",
  "site/src/reset_screens.Say.back: Back": "Voltar",
  "site/src/reset_screens.Say.choose: Choose a password": "Escolha uma senha",
  "site/src/reset_screens.Say.forgot: Forgot your password?": "Esqueceu a senha?",
  "site/src/reset_screens.Say.is_set: Your password has been set.": "Sua senha foi definida.",
  "site/src/reset_screens.Say.new_link: Get a new link": "Pedir outro link",
  "site/src/reset_screens.Say.send: Send a link": "Enviar um link",
  "site/src/reset_screens.Say.sent: If that address has an account, a link is on its way. We send at most one every ten minutes. If your invitation has expired, ask to be invited again.": "Se esse endereço tiver conta, um link está a caminho. Enviamos no máximo um a cada dez minutos. Se o seu convite venceu, peça um novo.",
  "site/src/reset_screens.Say.set: Set password": "Definir senha",
  "site/src/reset_screens.Say.sign_in: Sign in with it": "Entrar com ela",
  "site/src/sharing.Say.backlog: Waiting for a date: {count}, the longest for {days, plural, one {# day} other {# days}}": "Esperando uma data: {count}, a mais antiga há {days, plural, =0 {# dias} one {# dia} other {# dias}}",
  "site/src/sharing.Say.copied: Copied. Paste it into your lane's group chat.": "Copiado. Cole no grupo da sua viela.",
  "site/src/sharing.Say.copy_summary: Copy a summary": "Copiar um resumo",
  "site/src/sharing.Say.late: • {what}: {days, plural, one {# day} other {# days}} overdue": "• {what}: {days, plural, one {# dia} other {# dias}} de atraso",
  "site/src/sharing.Say.not_copied: This browser wouldn't copy it.": "Este navegador não deixou copiar.",
  "site/src/sharing.Say.print: Print": "Imprimir",
  "site/src/sharing.Say.score: Sewer promises in {lane}: {kept} kept, {moved} moved, {overdue} overdue.": "Promessas do esgoto em {lane}. Cumpridas: {kept}. Remarcadas: {moved}. Atrasadas: {overdue}.",
  "site/src/sign_in.Say.again: Sign in again": "Entre de novo",
  "site/src/sign_in.Say.as_visitor: Continue as a visitor": "Continuar como visitante",
  "site/src/sign_in.Say.code: Code": "Código",
  "site/src/sign_in.Say.create: Create an account": "Criar uma conta",
  "site/src/sign_in.Say.ended: Your session has ended.": "Sua sessão terminou.",
  "site/src/sign_in.Say.join: Join": "Criar conta",
  "site/src/sign_in.Say.mailed: We've emailed you a code.": "Enviamos um código para o seu e-mail.",
  "site/src/sign_in.Say.name_hint: The one that your neighbors know you by.": "O nome pelo qual os vizinhos conhecem você.",
  "site/src/sign_in.Say.sign_in: Sign in": "Entrar",
  "site/src/sign_in.Say.welcome: Welcome": "Boas-vindas",
  "site/src/sign_in.Say.why: Sign in to report a problem in your lane, or to say whether a promise was kept.": "Entre para relatar um problema na sua viela ou dizer se uma promessa foi cumprida.",
  "site/src/story.Say.hidden: Hidden by an organizer": "Ocultado pela organização",
  "site/src/tally_views.Say.about_kept: {late, plural, =0 {confirmed by residents} other {# of them late}}": "{late, plural, =0 {confirmadas por moradores} other {# com atraso}}",
  "site/src/tally_views.Say.about_moved: at least once": "pelo menos uma vez",
  "site/src/tally_views.Say.about_not_due: {total, plural, one {of # promise} other {of # promises}} in all": "{total, plural, one {de # promessa} other {de # promessas}} ao todo",
  "site/src/tally_views.Say.about_overdue: from the first date": "desde a primeira data",
  "site/src/tally_views.Say.kept_late: Kept late": "Cumpridas com atraso",
  "site/src/tally_views.Say.longest_wait: the longest for {days, plural, one {# day} other {# days}}": "a mais antiga há {days, plural, =0 {# dias} one {# dia} other {# dias}}",
  "site/src/tally_views.Say.moved: Moved": "Remarcadas",
  "site/src/tally_views.Say.none_waiting: none right now": "nenhuma no momento",
  "site/src/tally_views.Say.on_time: Kept on time": "Cumpridas no prazo",
  "site/src/tally_views.Say.overdue: Overdue": "Atrasadas",
  "site/src/tally_views.Say.waiting: Waiting for a date": "Esperando uma data",
  "site/src/thread_list.Say.all_kept: Kept": "Cumprida",
  "site/src/thread_list.Say.being_checked: The lane is checking": "A viela está conferindo",
  "site/src/thread_list.Say.closed: No date needed": "Não precisa de data",
  "site/src/thread_list.Say.no_reply: No reply from the project": "Sem resposta do projeto",
  "site/src/thread_list.Say.overdue: Overdue": "Atrasada",
  "site/src/thread_list.Say.promised: Promised": "Tem promessa",
  "site/src/thread_list.Say.removed: Removed": "Apagada",
  "site/src/thread_list.Say.replies: {count, plural, one {# reply} other {# replies}}": "{count, plural, one {# resposta} other {# respostas}}",
  "site/src/thread_screen.Say.no_promise: The project hasn't promised anything here yet.": "O projeto ainda não prometeu nada aqui.",
  "site/src/topics.Say.connection: Missing connection": "Falta de ligação",
  "site/src/topics.Say.leak: Leak or smell": "Vazamento ou mau cheiro",
  "site/src/topics.Say.other: Something else": "Outro problema",
  "site/src/topics.Say.steps: Blocked steps": "Escada bloqueada",
  "site/src/topics.Say.trench: Open trench": "Vala aberta",
  "site/src/wait_view.Say.close_it: No date needed": "Não precisa de data",
  "site/src/wait_view.Say.closed: No date needed": "Não precisa de data",
  "site/src/wait_view.Say.how_to_close: Was it only a question, or has it sorted itself out? Its author can close it alone if they're a resident of this thread's lane and have never been staff, unless it has been reopened. Otherwise it takes two residents. Your name will show here.": "Era só uma dúvida, ou já se resolveu? Quem começou a conversa pode encerrar sem mais ninguém se mora na viela desta conversa e nunca foi da equipe, a não ser que ela tenha sido reaberta. Fora isso, são precisos dois moradores. Seu nome vai aparecer aqui.",
  "site/src/wait_view.Say.how_to_reopen: Reopening it puts it back on the public board. Your name will show here.": "Ao reabrir, ela volta para o painel público. Seu nome vai aparecer aqui.",
  "site/src/wait_view.Say.reopen: Still a problem": "O problema continua",
  "site/src/wait_view.Say.reopened_it: {name} said that it's still a problem.": "{name} disse que o problema continua.",
  "site/src/wait_view.Say.said_in: That was in {lane}, so it doesn't count in this lane.": "Isso foi em {lane}, então não vale nesta viela.",
  "site/src/wait_view.Say.said_it: {name} said that it needs no date.": "{name} disse que não precisa de data.",
  "site/src/wait_view.Say.says: No date needed: {count} of 2": "Não precisa de data: {count} de 2",
  "site/src/wait_view.Say.story: What the lane has said": "O que a viela disse",
  "site/src/words.Say.liaison: Project liaison": "Agente do projeto",
  "site/src/words.Say.newcomer: Newcomer": "Ainda sem viela",
  "site/src/words.Say.organizer: Organizer": "Organização",
  "site/src/words.Say.removed_thread: A removed thread": "Conversa apagada",
  "site/src/words.Say.resident: Resident": "Morador(a)",
  "site/src/words.Say.resident_of: Resident of {lane}": "Mora em {lane}",
  "site/src/words.Say.waiting: Waiting {days, plural, one {# day} other {# days}} for a date": "Esperando data há {days, plural, =0 {# dias} one {# dia} other {# dias}}",
  "text: (what you haven't saved will be lost)": "(o que você não salvou será perdido)",
  "text: A change made by the previous account may or may not have been saved.": "Uma mudança feita pela conta anterior pode ou não ter sido salva.",
  "text: A change wasn't kept, because its item has been closed, replaced or removed.": "Uma mudança não foi guardada, porque o item foi fechado, trocado ou apagado.",
  "text: A file is still uploading, so it may not be included. Continue anyway?": "Um arquivo ainda está sendo enviado e pode ficar de fora. Continuar mesmo assim?",
  "text: A file is still uploading. Please try again once it has finished.": "Um arquivo ainda está sendo enviado. Tente de novo quando terminar.",
  "text: A password has to be 1 to 4,096 bytes.": "A senha precisa ter de 1 a 4.096 bytes.",
  "text: A post can have up to four photos.": "Uma mensagem pode ter até quatro fotos.",
  "text: A service that this site needs isn't available. Please try again.": "Um serviço de que este site precisa está fora do ar. Tente de novo.",
  "text: Cancel": "Cancelar",
  "text: Choose one of the options.": "Escolha uma das opções.",
  "text: Choose up to 1 file.": "Escolha no máximo 1 arquivo.",
  "text: Choose up to {count} files.": "Escolha no máximo {count} arquivos.",
  "text: Dismiss": "Dispensar",
  "text: Done": "Pronto",
  "text: Enter a date.": "Informe uma data.",
  "text: Enter a name of up to 100 characters.": "Escreva um nome de até 100 caracteres.",
  "text: Enter a name of up to 60 characters.": "Escreva um nome de até 60 caracteres.",
  "text: Enter the year in full.": "Escreva o ano completo.",
  "text: Give a reason, in up to 500 characters.": "Dê um motivo, com até 500 caracteres.",
  "text: It will keep trying.": "Vamos continuar tentando.",
  "text: Keep mine": "Manter o meu",
  "text: Keep the note to 500 characters.": "A observação pode ter até 500 caracteres.",
  "text: Nobody who is or has been staff can confirm or dispute a promise.": "Quem é ou já foi da equipe não pode confirmar nem contestar uma promessa.",
  "text: Nothing was written there.": "Não há nada escrito ali.",
  "text: Notifications": "Avisos",
  "text: OK": "OK",
  "text: Only a project liaison can do that.": "Só um agente do projeto pode fazer isso.",
  "text: Only an organizer can do that.": "Só a organização pode fazer isso.",
  "text: Only an organizer, or the resident who added it, can remove a photo.": "Só a organização, ou o morador que colocou a foto, pode apagá-la.",
  "text: Only an organizer, or the resident who wrote it, can remove a post.": "Só a organização, ou o morador que escreveu a mensagem, pode apagá-la.",
  "text: Only residents of that lane can confirm or dispute this.": "Só quem mora nessa viela pode confirmar ou contestar.",
  "text: Only residents of that lane who have never been staff can close or reopen a thread.": "Só moradores dessa viela que nunca foram da equipe podem encerrar ou reabrir uma conversa.",
  "text: Only residents start threads.": "Só moradores começam conversas.",
  "text: Part of it may have been done, so please check.": "Uma parte pode ter sido feita, então confira.",
  "text: Part of this form may not have loaded. Continue anyway?": "Parte deste formulário pode não ter carregado. Continuar mesmo assim?",
  "text: Please sign in.": "Entre na sua conta.",
  "text: Reload": "Recarregar",
  "text: Remove": "Remover",
  "text: Say by which day the work was finished.": "Diga até que dia o serviço ficou pronto.",
  "text: Say what will be done, in up to 160 characters.": "Diga o que será feito, com até 160 caracteres.",
  "text: Say where you live, in up to 200 characters.": "Diga onde você mora, com até 200 caracteres.",
  "text: Sign in again first.": "Entre de novo primeiro.",
  "text: Signing out. Please keep this page open while your changes are sent.": "Saindo. Deixe esta página aberta enquanto suas mudanças são enviadas.",
  "text: Some changes haven't been saved. Sign out anyway?": "Algumas mudanças não foram salvas. Sair mesmo assim?",
  "text: Some of what you typed was missed while the form was busy. Please check the form before you send it.": "Parte do que você digitou se perdeu enquanto o formulário estava ocupado. Confira antes de enviar.",
  "text: Something wasn't saved, because you were being signed in or out. Please try again.": "Algo não foi salvo, porque você estava entrando ou saindo. Tente de novo.",
  "text: Something went wrong.": "Algo deu errado.",
  "text: Staff can't be residents of a lane.": "Quem é da equipe não pode constar como morador de uma viela.",
  "text: Sum it up in 120 characters or fewer.": "Resuma em até 120 caracteres.",
  "text: That account has been disabled.": "Essa conta foi desativada.",
  "text: That account needs a code to sign in, and this page can't take one.": "Essa conta precisa de um código para entrar, e esta página não aceita códigos.",
  "text: That account no longer exists.": "Essa conta não existe mais.",
  "text: That changed just as you pressed it, so nothing was done. Please check it and press again.": "Isso mudou bem na hora em que você tocou, então nada foi feito. Confira e toque de novo.",
  "text: That code is wrong or has expired.": "Esse código está errado ou venceu.",
  "text: That day has already passed.": "Esse dia já passou.",
  "text: That day hasn't come yet.": "Esse dia ainda não chegou.",
  "text: That didn't get through, and wasn't saved. Please try again.": "Não chegou ao servidor e não foi salvo. Tente de novo.",
  "text: That didn't go through, because this has changed since you saw it. Please check it and try again.": "Não deu certo, porque isto mudou desde que você viu. Confira e tente de novo.",
  "text: That email address already has an account. If it's yours, sign in.": "Esse e-mail já tem uma conta. Se for sua, entre nela.",
  "text: That file isn't a picture.": "Esse arquivo não é uma foto.",
  "text: That isn't a valid email address.": "Esse e-mail não é válido.",
  "text: That isn't a valid name or email address.": "Esse nome ou e-mail não é válido.",
  "text: That isn't your current password.": "Essa não é a sua senha atual.",
  "text: That isn't your password.": "Essa não é a sua senha.",
  "text: That name or email address already has an account.": "Esse nome ou e-mail já tem uma conta.",
  "text: That name or email address already has an account. If it's yours, sign in.": "Esse nome ou e-mail já tem uma conta. Se for sua, entre nela.",
  "text: That password is too common.": "Essa senha é comum demais.",
  "text: That photo has been removed.": "Essa foto foi apagada.",
  "text: That post has been removed.": "Essa mensagem foi apagada.",
  "text: That request has already been decided.": "Esse pedido já foi decidido.",
  "text: That was saved, but the server's reply was lost. Please reload the page.": "Foi salvo, mas a resposta do servidor se perdeu. Recarregue a página.",
  "text: That was saved, but this page couldn't be brought up to date. {reason}": "Foi salvo, mas não foi possível atualizar esta página. {reason}",
  "text: That was saved, but this page is out of date. Please reload it.": "Foi salvo, mas esta página está desatualizada. Recarregue.",
  "text: That was the same as your earlier try, so it's been saved only once.": "Era igual à sua tentativa anterior, então foi salvo uma vez só.",
  "text: That wasn't saved, because the server can't be reached. Please try again.": "Não foi salvo, porque não há conexão com o servidor. Tente de novo.",
  "text: That wasn't saved, because this has changed since you opened it. Please check it and try again.": "Não foi salvo, porque isto mudou desde que você abriu. Confira e tente de novo.",
  "text: That's already the promised date.": "Essa já é a data prometida.",
  "text: That's before the project reported it done.": "Isso é antes de o projeto avisar que terminou.",
  "text: That's more than two years away. Check the year.": "Faltam mais de dois anos para essa data. Confira o ano.",
  "text: The change that this page was checking on was saved after all.": "A mudança que esta página estava conferindo foi salva, afinal.",
  "text: The form was busy, so it didn't take what you typed: “{text}”": "O formulário estava ocupado e não recebeu o que você digitou: “{text}”",
  "text: The form was busy, so your last press didn't count.": "O formulário estava ocupado, então seu último toque não valeu.",
  "text: The forum opens once an organizer has let you in to your lane.": "O fórum abre depois que a organização liberar sua entrada na viela.",
  "text: The password can't be the name that you sign in with.": "A senha não pode ser igual ao nome que você usa para entrar.",
  "text: The password is too long. It can be at most {count} bytes.": "A senha é longa demais. Pode ter até {count} bytes.",
  "text: The password is too long. It can have at most {count} characters.": "A senha é longa demais. Pode ter até {count} caracteres.",
  "text: The password is too short. It needs at least {count} characters.": "A senha é curta demais. Precisa de pelo menos {count} caracteres.",
  "text: The project hasn't reported this done yet.": "O projeto ainda não avisou que terminou.",
  "text: The server can't be reached. Please try again.": "Não há conexão com o servidor. Tente de novo.",
  "text: The server didn't answer. Please try again.": "O servidor não respondeu. Tente de novo.",
  "text: The server isn't answering, so your change may not have been saved. This page will keep checking.": "O servidor não responde, então sua mudança pode não ter sido salva. Esta página vai continuar conferindo.",
  "text: The server refused that.": "O servidor recusou.",
  "text: The server refused to sign you out, so you may still be signed in.": "O servidor recusou a saída, então sua conta pode continuar aberta.",
  "text: There have been too many attempts. Try again later.": "Foram muitas tentativas. Tente mais tarde.",
  "text: There have been too many tries. Please wait a while, and try again.": "Foram muitas tentativas. Espere um pouco e tente de novo.",
  "text: There's already a lane with that name.": "Já existe uma viela com esse nome.",
  "text: There's no such lane.": "Essa viela não existe.",
  "text: There's no such post.": "Essa mensagem não existe.",
  "text: There's no such promise.": "Essa promessa não existe.",
  "text: There's no such thread.": "Essa conversa não existe.",
  "text: There's nothing at this address.": "Não há nada neste endereço.",
  "text: This browser is too old for this page, so parts of it may not work.": "Este navegador é antigo demais para esta página, e partes dela podem não funcionar.",
  "text: This changed to “{text}” while you were editing.": "Isto mudou para “{text}” enquanto você editava.",
  "text: This changed while you were editing.": "Isto mudou enquanto você editava.",
  "text: This form hasn't finished loading. Please try again.": "Este formulário ainda não terminou de carregar. Tente de novo.",
  "text: This has been disputed, so the project has to report it done again.": "Isto foi contestado, então o projeto precisa avisar de novo que terminou.",
  "text: This has been reported done, and the lane is checking it.": "O projeto já avisou que terminou, e a viela está conferindo.",
  "text: This is required.": "Preencha este campo.",
  "text: This isn't valid.": "Isto não é válido.",
  "text: This link has been used or has expired.": "Este link já foi usado ou venceu.",
  "text: This may or may not have been saved. Please check.": "Isto pode ou não ter sido salvo. Confira.",
  "text: This page changed as it loaded, so nothing was done. Please try again.": "Esta página mudou enquanto carregava, então nada foi feito. Tente de novo.",
  "text: This page changed before you could answer “{text}”": "Esta página mudou antes de você responder “{text}”",
  "text: This page couldn't be brought up to date. It will keep trying.": "Não foi possível atualizar esta página. Vamos continuar tentando.",
  "text: This page did not load fully.": "Esta página não carregou por completo.",
  "text: This page has changed, and your text may not have been saved. You had typed: “{text}”": "Esta página mudou, e seu texto pode não ter sido salvo. Você tinha escrito: “{text}”",
  "text: This page is out of date. Please reload it.": "Esta página está desatualizada. Recarregue.",
  "text: This promise has already been kept.": "Esta promessa já foi cumprida.",
  "text: This site can't send email yet.": "Este site ainda não consegue enviar e-mail.",
  "text: This site has no room to save that. Please try again later.": "Este site está sem espaço para salvar isso. Tente mais tarde.",
  "text: This thread already has a promise.": "Esta conversa já tem uma promessa.",
  "text: This thread has been removed.": "Esta conversa foi apagada.",
  "text: This thread is already closed.": "Esta conversa já está encerrada.",
  "text: This thread is already in that lane.": "Esta conversa já está nessa viela.",
  "text: This thread is already waiting for a date.": "Esta conversa já está esperando uma data.",
  "text: This was settled over a week ago. If the problem is back, start a new thread.": "Isto foi encerrado há mais de uma semana. Se o problema voltou, comece uma nova conversa.",
  "text: Those details don't match an account.": "Esses dados não batem com nenhuma conta.",
  "text: Try again": "Tentar de novo",
  "text: Use theirs": "Usar o outro",
  "text: Waiting for the server. Please keep this page open.": "Esperando o servidor. Deixe esta página aberta.",
  "text: What you had typed here has been put back.": "O que você tinha escrito aqui foi recuperado.",
  "text: Write a message of up to 4,000 characters.": "Escreva uma mensagem de até 4.000 caracteres.",
  "text: Write something that can be seen.": "Escreva algo que dê para ver.",
  "text: You can only add photos to your own posts.": "Você só pode colocar fotos nas suas próprias mensagens.",
  "text: You don't have enough storage left for that.": "Você não tem mais espaço para isso.",
  "text: You sign in with your organization's account, so you can't add another way to sign in.": "Você entra com a conta da sua instituição, então não pode adicionar outra forma de entrar.",
  "text: You're signed in now. Please try again.": "Agora você entrou. Tente de novo.",
  "text: You're signed out on this device. Waiting for the server.": "Você saiu neste aparelho. Esperando o servidor.",
  "text: You've already been invited. To choose a password, open the link in your invitation. If that's lost or has expired, ask to be invited again.": "Você já recebeu um convite. Para escolher uma senha, abra o link dele. Se ele se perdeu ou venceu, peça um novo.",
  "text: You've already confirmed this. It takes two different residents.": "Você já confirmou. São precisos dois moradores diferentes.",
  "text: You've already disputed this.": "Você já contestou.",
  "text: You've already said that. It takes two different residents.": "Você já disse isso. São precisos dois moradores diferentes.",
  "text: You've reached today's limit on messages. You can write again tomorrow.": "Você chegou ao limite de mensagens de hoje. Amanhã pode escrever de novo.",
  "text: Your account has been created. Please sign in.": "Sua conta foi criada. Agora é só entrar.",
  "text: Your account may have been created. If you can't sign in, try again.": "Sua conta pode ter sido criada. Se não conseguir entrar, tente de novo.",
  "text: Your earlier try may have been saved, so this one wasn't sent. Please check, and try again if you still need to.": "Sua tentativa anterior pode ter sido salva, então esta não foi enviada. Confira e, se ainda precisar, tente de novo.",
  "text: Your earlier try was saved, so this one wasn't sent. Please check.": "Sua tentativa anterior foi salva, então esta não foi enviada. Confira.",
  "text: Your last change may not have been saved before you left. Please check.": "Sua última mudança pode não ter sido salva antes de você sair. Confira.",
  "text: Your last change wasn't saved before you left.": "Sua última mudança não foi salva antes de você sair.",
  "text: {count} bytes": "{count} bytes",
  "text: {name} has changed, or can't be read. Please choose it again.": "{name} mudou ou não pode ser lido. Escolha de novo.",
  "text: {name} is too large. A file can be up to {size}.": "{name} é grande demais. Um arquivo pode ter até {size}.",
  "text: {reason} An earlier try may have been saved, so please check.": "{reason} Uma tentativa anterior pode ter sido salva, então confira."
}
